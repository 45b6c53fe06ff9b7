// What the page says about the period: each site's extras, and what still overflows.
import ./complex { Complex, Period }
import ./figures { Range }
import ./forecast { Forecast }
import ./plan { Plan, Site }
import ./report { Problem, pins_to_wheel, stranded }
import ./roads { truck_stops }
import ./period { Remedy, are_well_placed, extras_for, forecast_with }
import ./siting { is_in_truck_reach }
import ./sizing { has_room, may_grow }
import ./warnings { reports_overflows, reports_stranded, reports_wheeling }
import ./waste { is_true_period }
import ./words { date_name, letter, listed, overflow_days }

pub data SiteOutlook { extras: Int, forecast: Forecast }

// `sites` is in the same order as the plan's.
pub data Outlook { sites: List<SiteOutlook>, problems: List<Problem> }

pub fn Outlook.new(complex: Complex, period: Period, plan: Plan) -> Outlook {
  claim are_well_placed(complex, period, plan.sites, result.sites.map(site => site.extras))

  // Each site's forecast counts its own waste, bins and extras, and each overflow has its date.
  claim result.sites.size == plan.sites.size and every position, site in result.sites {
    site.is_of(complex, period, plan.sites[position])
      and reports_overflows(result.problems, position, site.forecast, date_name)
  }

  claim reports_stranded(result.problems, complex, plan)

  claim reports_wheeling(result.problems, complex, plan)

  // If a site that can take extras overflows, the figures that would end that are given.
  claim every position, site in result.sites {
    if may_grow(complex, plan.sites[position].spot) and not site.forecast.never_overflows() {
      any problem in result.problems {
        problem.text.contains(figures_of(Remedy(complex, period, plan.sites)))
      }
    }
  }

  // With no dangers, the page says that nothing overflows.
  claim result.has_danger() == not is_clear(complex, plan, result.sites)
  claim result.problems.is_empty()
    == (is_clear(complex, plan, result.sites)
      and every site in plan.sites { is_in_truck_reach(complex, site.spot) })

  extras = extras_for(complex, period, plan.sites)
  stops = truck_stops(complex)
  var sites = List<SiteOutlook>(), overflows = List<Problem>()
  var is_any_short = false, without_room = List<Text>()
  for position, site in plan.sites {
    invariant sites.size == position and every done, seen in sites {
      seen.extras == extras[done]
        and seen.is_of(complex, period, plan.sites[done])
        and reports_overflows(overflows, done, seen.forecast, date_name)
        and (is_any_short
          or seen.forecast.never_overflows()
          or not may_grow(complex, plan.sites[done].spot))
    }

    forecast = forecast_with(complex, period, site, extras[position])
    if not forecast.overflows().is_empty() {
      can_take_extras = has_room(complex, stops, site.spot)
      if can_take_extras { is_any_short = true } else { without_room.push(letter(position)) }
      why = if not can_take_extras {
        "It's pinned where it can't have extras."
      } else if extras[position] == period.most_at_a_site {
        "It has as many extras as one site may."
      } else {
        "The spare bins have run out."
      }

      text = "Site {letter(position)} overflows on {overflow_days(forecast, date_name)}. {why}"
      overflows.push(Problem { severity: :danger, text })
    }

    sites.push(SiteOutlook { extras: extras[position], forecast })
  }

  var problems = stranded(complex, plan).map(text => Problem { severity: :danger, text })
  if not overflows.is_empty() {
    remedy = if is_any_short { Remedy(complex, period, plan.sites) } else { none }
    problems.push(Problem { severity: :advice, text: advice(remedy, without_room) })
  }

  problems += overflows
  problems += pins_to_wheel(complex, plan).map(text => Problem { severity: :warning, text })
  Outlook { sites, problems }
}

// What would end the overflows. `without_room` has the letters of the sites where extras can't.
fn advice(remedy: Remedy?, without_room: [Text]) -> Text {
  claim if remedy is some(needed) { result.contains(figures_of(needed)) }

  var sentences = List<Text>()
  if remedy is some(needed) {
    scope = if without_room.is_empty() { "" } else { " at the sites that can take extras" }
    sentences.push("To end every overflow{scope}, it takes {figures_of(needed)}.")
    if not Range.spare_bins.has(needed.spare_bins) or not Range.bins.has(needed.most_at_a_site) {
      sentences.push(
        "That's more than this page allows, which is {Range.spare_bins.most} spares and a limit of {Range.bins.most}. More pickup days, more sites or larger bins may help."
      )
    }
  }

  if not without_room.is_empty() {
    noun = if without_room.size == 1 { "site" } else { "sites" }
    sentences.push("No extras can go to {noun} {listed(without_room)}, so spares won't help there.")
  }

  sentences.join(" ")
}

fn figures_of(remedy: Remedy) -> Text {
  "{remedy.spare_bins.with_noun("spare bin")} in all, and a limit of {remedy.most_at_a_site.with_commas()} for “Most extras at one site”"
}

spec fn SiteOutlook.is_of(self, complex: Complex, period: Period, site: Site) -> Bool {
  is_true_period(@forecast, complex.settings, period, site.daily_grams, site.bins + @extras)
}

spec fn is_clear(complex: Complex, plan: Plan, sites: [SiteOutlook]) -> Bool {
  (every door, _ in complex.entrances { plan.trips.has(door) })
    and every site in sites { site.forecast.never_overflows() }
}

pub fn Outlook.extras(self) -> Int { @sites.sum(site => site.extras) }

pub fn Outlook.has_danger(self) -> Bool { @problems.any(problem => problem.severity == :danger) }
