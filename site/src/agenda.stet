// The busy period that's being looked at, and the changes that are made to periods.
import widgets/dialog
import widgets/toasts
import ./complex { Complex, Period }
import ./period { dates_of, title_of }
import ./project

var chosen: Int? = none

// Undo or another tab can take away the period that was chosen.
pub live id = if @chosen is some(id) and project.complex.periods.by_id.has(id) {
  id
} else {
  project.complex.periods.ids_by_first_day().first()
}

pub live period = copy project.complex.periods.by_id.get(try @id)
pub live outlook = copy project.outlooks.get(try @id)

pub fn choose(id: Int) { @chosen = id }

pub fn add(new: Period) {
  var added: Int? = none
  project.change(it => added = it.periods.add(new))
  @chosen = added
}

pub action remove(removed: Int) {
  skip if running

  asked = copy project.complex.periods.by_id.get(removed) else return
  title = title_of(asked)
  detail = "It runs from {dates_of(asked)}. Its figures and marks go with it."
  if not await dialog.confirm(
    "Remove “{title}”?",
    detail: detail,
    accept: "Remove",
    is_destructive: true,
  ) {
    return
  }

  // Meanwhile, another tab may have changed this period, or given its id to a new one.
  if project.complex.periods.by_id.get(removed) != asked {
    return toasts.show("“{title}” was changed in another tab, so nothing was removed.")
  }

  project.change(it => it.periods.remove(removed))
}

// If the change would bring this period too close to another, it's refused, and that one is
// returned. It's a step to undo, unless it's only `on_trial` (see project.try_change).
pub fn change(id: Int, make_change: fn(edit Period), on_trial: Bool = false) -> ignorable Period? {
  // A period that's only shown for being the earliest has to stay shown when it moves.
  @chosen = @id
  var in_the_way: Period? = none
  if on_trial {
    project.try_change(it => in_the_way = change_in(edit it, id, make_change))
  } else {
    project.change(it => in_the_way = change_in(edit it, id, make_change))
  }

  in_the_way
}

fn change_in(edit complex: Complex, id: Int, make_change: fn(edit Period)) -> Period? {
  var changed = copy try complex.periods.by_id.get(id)
  make_change(edit changed)
  complex.periods.replace(id, changed)
}
