// What the page says about a plan as a whole: its totals, and all that's wrong with it.
import ./complex { Complex }
import ./grid { Spot, in_reading_order }
import ./keeping { is_added, is_kept, is_stopgap }
import ./plan { Plan }
import ./roads { cut_off_roads, truck_stops }
import ./siting { Objection, is_in_truck_reach, objections, suits_a_site }
import ./warnings {
  has_cut_off_road, is_all_well, leaves_out, reports_changes_to_kept, reports_overflows,
  reports_stranded, reports_wheeling, says_stopgap, says_left_out, says_to_wheel, warns_of,
}
import ./words { letter, listed, overflow_days, weekday_name }

// The walks are none if nobody has a site to walk to.
pub data Totals { bins: Int, average_walk: Int?, longest_walk: Int? }

pub fn totals(complex: Complex, plan: Plan) -> Totals {
  households = plan.sites.sum(site => site.households)
  walked = plan.trips.map((door, trip) => complex.entrances[door].households * trip.meters).sum()
  Totals {
    bins: plan.sites.sum(site => Int(site.bins)),
    average_walk: if households == 0 { none } else { (walked + households / 2) / households },
    longest_walk: plan.trips.map((_, trip) => trip.meters).max(),
  }
}

// What a printout says of the sites, if they're kept.
pub fn kept_note(complex: Complex, plan: Plan) -> Text? {
  if not complex.keeps_sites() { return none }
  left_out = keeping.left_out(complex, plan).size
  added = plan.sites.count(site => is_added(complex, site))
  var changes = List<Text>()
  if left_out > 0 { changes.push("{left_out} left out") }
  if added > 0 { changes.push("{added} added") }
  ending = if changes.is_empty() { "and not chosen afresh" } else { "with {listed(changes)} since" }
  "These sites are kept, {ending}."
}

// A pin beyond the truck's reach is forecast as emptied, since a caretaker wheels its bins out.
const wheeling_condition =
  "Its forecast holds only if someone takes its bins to the truck on each pickup day."

// Advice is shown among the problems, but isn't counted as one.
pub type Severity = danger | warning | advice
pub data Problem { severity: Severity, text: Text }

pub fn worst_first(dangers: [Text], warnings: [Text], advice: [Text] = []) -> List<Problem> {
  claim result.size == dangers.size + warnings.size + advice.size
  claim result.any(problem => problem.severity == :danger) == not dangers.is_empty()
  claim advice.is_empty() or result.last()?.text == advice.last()
  claim every text in dangers { is_among(result, :danger, text) }
  claim every text in warnings { is_among(result, :warning, text) }
  claim every text in advice { is_among(result, :advice, text) }

  dangers.map(text => Problem { severity: :danger, text })
    + warnings.map(text => Problem { severity: :warning, text })
    + advice.map(text => Problem { severity: :advice, text })
}

spec fn is_among(shown: [Problem], severity: Severity, text: Text) -> Bool {
  any problem in shown { problem.severity == severity and problem.text == text }
}

pub fn problems(complex: Complex, plan: Plan) -> List<Problem> {
  claim every position, site in plan.sites {
    reports_overflows(result, position, site.week, weekday_name)
  }

  claim reports_stranded(result, complex, plan)
  claim every position, site in plan.sites {
    suits_a_site(complex, site.spot) or any problem in result {
      problem.text.starts_with("Pinned site {letter(position)} is ")
    }
  }

  claim if has_cut_off_road(complex) {
    any problem in result { problem.text.starts_with("Some truck road is cut off") }
  }

  claim reports_wheeling(result, complex, plan)
  claim reports_changes_to_kept(result, complex, plan)

  // With no problems, the page says that all is well.
  claim result.is_empty() == is_all_well(complex, plan)

  dangers = stranded(complex, plan) + overflows(plan)
  warnings = cut_off_road_warning(complex)
    + pin_warnings(complex, plan)
    + sites_left_out(complex, plan)
    + stopgaps(complex, plan)
    + long_walks(complex, plan)
    + excess_sites(complex, plan)

  // The proof is slow to find this by itself.
  prove every position, site in plan.sites {
    is_in_truck_reach(complex, site.spot) or any text in warnings { says_to_wheel(text, position) }
  }

  worst_first(dangers, warnings)
}

pub fn stranded(complex: Complex, plan: Plan) -> List<Text> {
  claim result.is_empty() == every door, _ in complex.entrances { plan.trips.has(door) }
  claim every door, entrance in complex.entrances {
    plan.trips.has(door) or any text in result { leaves_out(text, entrance.name) }
  }

  // Any of the rules may be what leaves an entrance out, so none may go unmentioned.
  claim every text in result {
    every objection in Objection.all { text.contains(objection.text) }
  }

  left_out =
    complex.doors().filter(door => not plan.trips.has(door)).map(door => complex.entrances[door])
  if left_out.is_empty() { return [] }
  names = listed(left_out.map(entrance => entrance.name))
  prove every door, entrance in complex.entrances {
    plan.trips.has(door) or names.contains(entrance.name)
  }

  households = left_out.sum(entrance => Int(entrance.households)).with_noun("household")
  rules = Objection.all.map(objection => "{objection.text}").join(", or ")
  [
    "This plan is incomplete. No footpath leads from {names} to a spot where a site may go, which leaves out {households}. A spot won't do if it's {rules}.",
  ]
}

fn overflows(plan: Plan) -> List<Text> {
  claim result.is_empty() == every site in plan.sites { site.week.never_overflows() }
  claim every position, site in plan.sites {
    site.week.never_overflows()
      or any text in result { warns_of(text, position, site.week, weekday_name) }
  }

  var found = List<Text>()
  for position, site in plan.sites {
    invariant every done in 0..position {
      plan.sites[done].week.never_overflows()
        or any text in found { warns_of(text, done, plan.sites[done].week, weekday_name) }
    }

    if site.week.overflows().is_empty() { continue }
    found.push("Site {letter(position)} overflows every {overflow_days(site.week, weekday_name)}.")
  }

  found
}

fn cut_off_road_warning(complex: Complex) -> List<Text> {
  claim result.is_empty() == not has_cut_off_road(complex)
  claim every text in result { text.starts_with("Some truck road is cut off") }

  if cut_off_roads(complex).is_empty() { return [] }
  [
    "Some truck road is cut off, so the truck can't use it. It's striped on the map. Join it to the rest with the Truck road tool, or put a Truck gate on each piece where the truck comes in. If it's a stray mark, erase it.",
  ]
}

// A site that breaks these rules, as only a pin can.
data MisplacedPin { position: Int, broken: List<Objection> }

fn misplaced_pins(complex: Complex, plan: Plan) -> List<MisplacedPin> {
  claim every pin in result { pin.is_of(complex, plan) }
  claim every position, site in plan.sites {
    suits_a_site(complex, site.spot) or any pin in result { pin.position == position }
  }

  stops = truck_stops(complex)
  var found = List<MisplacedPin>()
  for position, site in plan.sites {
    broken = objections(complex, stops, site.spot)
    if not broken.is_empty() { found.push(MisplacedPin { position, broken }) }
  }

  found
}

spec fn MisplacedPin.is_of(self, complex: Complex, plan: Plan) -> Bool {
  site = plan.sites.get(@position) else return false
  not suits_a_site(complex, site.spot)
    and @needs_wheeling() == not is_in_truck_reach(complex, site.spot)
}

fn MisplacedPin.needs_wheeling(self) -> Bool { @broken.has(:beyond_truck) }

fn pin_warnings(complex: Complex, plan: Plan) -> List<Text> {
  claim result.is_empty() == every site in plan.sites { suits_a_site(complex, site.spot) }
  claim every position, site in plan.sites {
    suits_a_site(complex, site.spot)
      or any text in result { text.starts_with("Pinned site {letter(position)} is ") }
  }

  claim every position, site in plan.sites {
    is_in_truck_reach(complex, site.spot) or any text in result { says_to_wheel(text, position) }
  }

  misplaced_pins(complex, plan).map(pin => {
    text = "Pinned site {letter(pin.position)} is {reasons(pin.broken)}. It stays, but gets no more bins."
    if pin.needs_wheeling() { "{text} {wheeling_condition}" } else { text }
  })
}

// A period's tab leaves a pin's other faults to the Plan tab, since they don't affect a forecast.
pub fn pins_to_wheel(complex: Complex, plan: Plan) -> List<Text> {
  claim result.is_empty() == every site in plan.sites { is_in_truck_reach(complex, site.spot) }
  claim every position, site in plan.sites {
    is_in_truck_reach(complex, site.spot) or any text in result { says_to_wheel(text, position) }
  }

  misplaced_pins(complex, plan)
    .filter(pin => pin.needs_wheeling())
    .map(
      pin => "Pinned site {letter(pin.position)} is beyond the truck's reach. {wheeling_condition}"
    )
}

fn reasons(broken: [Objection]) -> Text { listed(broken.map(objection => "{objection.text}")) }

fn sites_left_out(complex: Complex, plan: Plan) -> List<Text> {
  claim result.is_empty()
    == if complex.kept_sites is some(kept) {
      every spot in kept { plan.spots().has(spot) }
    }

  claim if complex.kept_sites is some(kept) {
    every spot in kept {
      plan.spots().has(spot) or any text in result { says_left_out(text, spot) }
    }
  }

  spots = keeping.left_out(complex, plan)
  if spots.is_empty() { return [] }
  stops = truck_stops(complex)
  spots.map(spot => why_left_out(spot, objections(complex, stops, spot)))
}

fn why_left_out(spot: Spot, broken: [Objection]) -> Text {
  claim says_left_out(result, spot)

  "The kept site at column {spot.x}, row {spot.y} is left out, because it's {reasons(broken)}. It's crossed out on the map, and comes back once a site may go there."
}

fn stopgaps(complex: Complex, plan: Plan) -> List<Text> {
  claim result.is_empty() == every site in plan.sites { not is_stopgap(complex, site) }
  claim every position, site in plan.sites {
    not is_stopgap(complex, site) or any text in result { says_stopgap(text, position) }
  }

  var found = List<Text>()
  for position, site in plan.sites {
    if not is_stopgap(complex, site) { continue }
    served = complex.doors().filter(door => plan.trips.get(door)?.site == site.spot)
    names = listed(served.map(door => complex.entrances[door].name))
    found.push(
      "New site {letter(position)} isn't one that you kept. It's there because no footpath leads from {names} to any of the others."
    )
  }

  found
}

fn long_walks(complex: Complex, plan: Plan) -> List<Text> {
  claim result.is_empty()
    == every _, trip in plan.trips { trip.meters <= complex.settings.walk_goal }

  goal = complex.settings.walk_goal
  too_far = plan.trips.filter((_, trip) => trip.meters > goal)
  if too_far.is_empty() { return [] }
  walks = in_reading_order(too_far.keys())
    .map(door => "{complex.entrances[door].name} ({too_far[door].meters} m)")
  ["The walk is over your {goal} m goal from {listed(walks)}."]
}

fn excess_sites(complex: Complex, plan: Plan) -> List<Text> {
  claim result.is_empty() == (plan.sites.size <= complex.settings.most_sites)

  limit = complex.settings.most_sites
  if plan.sites.size <= limit { return [] }
  kept = plan.sites.count(site => is_kept(complex, site.spot))
  if kept == plan.sites.size {
    return ["These {kept} sites stay because they're kept, which is over your limit of {limit}."]
  }

  if kept > 0 {
    return [
      "There are {plan.sites.size} sites, which is over your limit of {limit}, because you've kept {kept}. Any others are pinned, or needed to reach an entrance.",
    ]
  }

  [
    "Keeping every pin and reaching every entrance takes {plan.sites.size} sites, which is over your limit of {limit}.",
  ]
}
