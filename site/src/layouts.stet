// Pinning sites, asking for another layout around the pins, and keeping the one that's showing.
import widgets/toasts
import ./complex { Complex, Pin }
import ./drawing
import ./grid { Spot }
import ./keeping { with_sites_kept }
import ./plan { Plan, Site }
import ./project
import ./search { best_plan }
import ./selection

// Older spots are forgotten, so that a long run of retries comes round to them again.
const most_passed_over = 60

// If this change adds or removes a pin, the layout that's showing is remembered for the search to
// try.
pub fn change_remembering_layout(change: fn(edit Complex)) {
  showing = project.plan.sites.map(site => site.spot)
  project.change(it => {
    pinned = it.pins.size
    change(edit it)
    if it.pins.size != pinned { it.remembered_layout = copy showing }
  })
}

pub fn pin(site: Site) {
  change_remembering_layout(it => it.pins[site.spot] = Pin { bins: site.bins })
  selection.select(:site(site.spot))
}

pub fn unpin(spot: Spot) {
  change_remembering_layout(it => drawing.unpin(edit it, spot))
}

pub fn change_pin(spot: Spot, change: fn(edit Pin)) {
  project.change(it => if edit it.pins.get(spot) is some(pinned) { change(edit pinned) })
}

pub fn retry() {
  current = proposed_spots(project.complex, project.plan)
  var seen = copy project.complex.passed_over
  seen.extend(current)
  passed_over = seen.last_items(most_passed_over).list()
  next = Complex { ..project.complex, passed_over }
  if proposed_spots(next, best_plan(next)) == current {
    return toasts.show(
      "No other layout was found that does as well. Try unpinning a site, or allowing a longer walk."
    )
  }

  project.change(it => it.passed_over = passed_over)
  selection.select(none)
}

pub fn back_to_first() { project.change(it => it.passed_over.clear()) }

pub fn keep_sites() {
  showing = copy project.plan
  project.change(it => it = with_sites_kept(it, showing))
}

pub fn release_sites() { project.change(it => it.kept_sites = none) }

fn proposed_spots(complex: Complex, plan: Plan) -> List<Spot> {
  plan.sites.map(site => site.spot).filter(spot => not complex.pins.has(spot))
}
