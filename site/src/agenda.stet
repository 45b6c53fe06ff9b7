// The busy period that's being looked at, and the changes that are made to periods.
import ./complex { Period }
import ./project

pub live id = project.complex.periods.ids_by_first_day().first()
pub live period = copy project.complex.periods.by_id.get(try @id)
pub live outlook = copy project.outlooks.get(try @id)

pub fn add(new: Period) { project.change(it => _ = it.periods.add(new)) }

pub fn remove(removed: Int) { project.change(it => it.periods.remove(removed)) }

pub fn change(changed_id: Int, make_change: fn(edit Period)) {
  project.change(it => {
    var changed = copy it.periods.by_id.get(changed_id) else return
    make_change(edit changed)
    _ = it.periods.replace(changed_id, changed)
  })
}
