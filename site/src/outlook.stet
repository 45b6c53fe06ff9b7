// What the page says about a busy period: each site's extras, and what still overflows.
import ./advice { figures_of, pickups_advice, says_what_to_book, spares_advice }
import ./booking { fewest_pickups }
import ./calendar { Day }
import ./complex { Complex, Period }
import ./forecast { Forecast }
import ./grid { Spot }
import ./plan { Plan, Site }
import ./report { Problem, pins_to_wheel, stranded, worst_first }
import ./roads { are_truck_stops, truck_stops }
import ./period { Remedy, are_well_placed, extras_for, forecast_with }
import ./siting { is_in_truck_reach }
import ./sizing { has_room, may_grow }
import ./warnings { reports_stranded, reports_wheeling, warns_of }
import ./waste { is_true_period }
import ./words { date_name, letter, listed, overflow_days }

// A site that overflows has a `warning` with its dates and amounts, which goes with its chart.
pub data SiteOutlook { extras: Int, forecast: Forecast, warning: Text? }

pub data Outlook {
  // These are in the same order as the plan's.
  sites: List<SiteOutlook>,
  problems: List<Problem>,
  // How many of the problems are the plan's own, and so are the same in every period.
  plan_problems: Int,
  // The further pickups that are suggested.
  pickups: List<Day>,
}

pub fn Outlook.new(complex: Complex, period: Period, plan: Plan) -> Outlook {
  claim are_well_placed(complex, period, plan.sites, result.sites.map(site => site.extras))

  // Each site's forecast counts its own waste, bins and extras, and each overflow has its date.
  claim result.sites.size == plan.sites.size and every position, site in result.sites {
    site.is_of(complex, period, plan.sites[position]) and site.warns_of_overflows(position)
  }

  claim every position, site in result.sites {
    site.forecast.never_overflows() or any problem in result.problems {
      problem.severity == :danger and problem.text.contains(letter(position))
    }
  }

  claim reports_stranded(result.problems, complex, plan)

  claim reports_wheeling(result.problems, complex, plan)

  // If a site that can take extras overflows, the figures that would end that are given.
  claim every position, site in result.sites {
    if may_grow(complex, plan.sites[position].spot) and not site.forecast.never_overflows() {
      any problem in result.problems {
        problem.text.contains(figures_of(Remedy(complex, period, plan.sites)))
      }
    }
  }

  // If anything overflows, the last note gives the suggested pickups, or says that there are none.
  claim if any site in result.sites { not site.forecast.never_overflows() } {
    result.problems.last() is some(note)
      and says_what_to_book(note.text, result.pickups, fewest_pickups(complex, period, plan.sites))
  } else {
    result.pickups.is_empty()
  }

  // With no dangers, the page says that nothing overflows.
  claim result.has_danger() == not is_clear(complex, plan, result.sites)
  claim result.problems.is_empty()
    == (is_clear(complex, plan, result.sites)
      and every site in plan.sites { is_in_truck_reach(complex, site.spot) })

  stops = truck_stops(complex)
  sites = sites_with_extras(complex, stops, period, plan)
  overflowing = List.filled_by(sites.size, i => i).filter(i => sites[i].warning is not none)

  (dangers, warnings) = (stranded(complex, plan), pins_to_wheel(complex, plan))
  plan_problems = dangers.size + warnings.size
  if overflowing.is_empty() {
    return Outlook { sites, problems: worst_first(dangers, warnings), plan_problems, pickups: [] }
  }

  pickups = fewest_pickups(complex, period, plan.sites)
  problems = worst_first(dangers + [overflow_line(overflowing)], warnings, [
    spares_advice(complex, stops, period, plan.sites, overflowing),
    pickups_advice(complex, period, plan.sites, pickups),
  ])

  Outlook { sites, problems, plan_problems, pickups: pickups else [] }
}

// Shares out the spares, and forecasts each site with those that it gets.
fn sites_with_extras(
  complex: Complex,
  stops: Set<Spot>,
  period: Period,
  plan: Plan,
) -> List<SiteOutlook> {
  proved require are_truck_stops(complex, stops)
  claim are_well_placed(complex, period, plan.sites, result.map(site => site.extras))
  claim result.size == plan.sites.size and every position, site in result {
    site.is_of(complex, period, plan.sites[position]) and site.warns_of_overflows(position)
  }

  extras = extras_for(complex, period, plan.sites)
  List.filled_by(plan.sites.size, position => {
    SiteOutlook(complex, stops, period, plan.sites[position], position, extras[position])
  })
}

fn SiteOutlook.new(
  complex: Complex,
  stops: Set<Spot>,
  period: Period,
  site: Site,
  position: Int,
  extras: Int,
) -> SiteOutlook {
  proved require are_truck_stops(complex, stops)
  claim result.extras == extras and result.is_of(complex, period, site)
  claim result.warns_of_overflows(position)

  forecast = forecast_with(complex, period, site, extras)
  if forecast.overflows().is_empty() { return SiteOutlook { extras, forecast, warning: none } }
  why = if not has_room(complex, stops, site.spot) {
    "It's pinned where it can't have extras."
  } else if extras == period.most_at_a_site {
    "It has as many extras as one site may."
  } else {
    "The spare bins have run out."
  }

  warning = "Site {letter(position)} overflows on {overflow_days(forecast, date_name)}. {why}"
  SiteOutlook { extras, forecast, warning }
}

fn overflow_line(positions: [Int]) -> Text {
  claim every position in positions { result.contains(letter(position)) }

  letters = listed(positions.map(letter))
  if positions.size == 1 { "Site {letters} overflows." } else { "Sites {letters} overflow." }
}

spec fn SiteOutlook.is_of(self, complex: Complex, period: Period, site: Site) -> Bool {
  is_true_period(@forecast, complex.settings, period, site.daily_grams, site.bins + @extras)
}

spec fn SiteOutlook.warns_of_overflows(self, position: Int) -> Bool {
  text = @warning else return @forecast.never_overflows()
  not @forecast.never_overflows() and warns_of(text, position, @forecast, date_name)
}

spec fn is_clear(complex: Complex, plan: Plan, sites: [SiteOutlook]) -> Bool {
  (every door, _ in complex.entrances { plan.trips.has(door) })
    and every site in sites { site.forecast.never_overflows() }
}

pub fn Outlook.extras(self) -> Int { @sites.sum(site => site.extras) }

pub fn Outlook.has_danger(self) -> Bool { @problems.any(problem => problem.severity == :danger) }

pub fn Outlook.overflowing_sites(self) -> Int { @sites.count(site => site.warning is not none) }

// Each period's overflowing sites all count, and the plan's own problems count once.
pub fn problem_count(outlooks: Map<Int, Outlook>) -> Int {
  overflowing = outlooks.map((_, outlook) => outlook.overflowing_sites()).sum()
  overflowing + (outlooks.map((_, outlook) => outlook.plan_problems).first() else 0)
}
