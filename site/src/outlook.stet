// What the page says about the period: each site's extras, and what still overflows.
import ./booking { fewest_pickups, first_overflow_despite_pickups }
import ./calendar { Day }
import ./complex { Complex, Period }
import ./figures { Range }
import ./forecast { Forecast }
import ./grid { Spot }
import ./plan { Plan, Site }
import ./report { Problem, pins_to_wheel, stranded }
import ./roads { are_truck_stops, truck_stops }
import ./period { Remedy, are_well_placed, extras_for, forecast_with }
import ./siting { is_in_truck_reach }
import ./sizing { has_room, may_grow }
import ./warnings { reports_stranded, reports_wheeling, warns_of }
import ./waste { is_true_period }
import ./words { date_name, for_more_sites, letter, listed, overflow_days }

// A site that overflows has a `warning` with its dates and amounts, which goes with its chart.
pub data SiteOutlook { extras: Int, forecast: Forecast, warning: Text? }

// `sites` is in the same order as the plan's. `pickups` has the further ones that are suggested.
pub data Outlook { sites: List<SiteOutlook>, problems: List<Problem>, pickups: List<Day> }

pub fn Outlook.new(complex: Complex, period: Period, plan: Plan) -> Outlook {
  claim are_well_placed(complex, period, plan.sites, result.sites.map(site => site.extras))

  // Each site's forecast counts its own waste, bins and extras, and each overflow has its date.
  claim result.sites.size == plan.sites.size and every position, site in result.sites {
    site.is_of(complex, period, plan.sites[position]) and site.warns_of_overflows(position)
  }

  claim every position, site in result.sites {
    site.forecast.never_overflows() or any problem in result.problems {
      problem.severity == :danger and problem.text.contains(letter(position))
    }
  }

  claim reports_stranded(result.problems, complex, plan)

  claim reports_wheeling(result.problems, complex, plan)

  // If a site that can take extras overflows, the figures that would end that are given.
  claim every position, site in result.sites {
    if may_grow(complex, plan.sites[position].spot) and not site.forecast.never_overflows() {
      any problem in result.problems {
        problem.text.contains(figures_of(Remedy(complex, period, plan.sites)))
      }
    }
  }

  // If anything overflows, the last note gives the suggested pickups, or says that there are none.
  claim if any site in result.sites { not site.forecast.never_overflows() } {
    result.problems.last() is some(note)
      and says_what_to_book(note.text, result.pickups, fewest_pickups(complex, period, plan.sites))
  } else {
    result.pickups.is_empty()
  }

  // With no dangers, the page says that nothing overflows.
  claim result.has_danger() == not is_clear(complex, plan, result.sites)
  claim result.problems.is_empty()
    == (is_clear(complex, plan, result.sites)
      and every site in plan.sites { is_in_truck_reach(complex, site.spot) })

  extras = extras_for(complex, period, plan.sites)
  stops = truck_stops(complex)
  sites = List.filled_by(plan.sites.size, position => {
    SiteOutlook(complex, stops, period, plan.sites[position], position, extras[position])
  })

  overflowing = List.filled_by(sites.size, i => i).filter(i => sites[i].warning is not none)
  var problems = stranded(complex, plan).map(text => Problem { severity: :danger, text })
  if not overflowing.is_empty() {
    problems.push(Problem { severity: :danger, text: overflow_line(overflowing) })
  }

  problems += pins_to_wheel(complex, plan).map(text => Problem { severity: :warning, text })
  if overflowing.is_empty() { return Outlook { sites, problems, pickups: [] } }

  without_room = overflowing.filter(i => not has_room(complex, stops, plan.sites[i].spot))
  is_any_short = overflowing.any(i => has_room(complex, stops, plan.sites[i].spot))
  remedy = if is_any_short { Remedy(complex, period, plan.sites) } else { none }
  problems.push(Problem {
    severity: :advice,
    text: advice(remedy, without_room.map(letter), complex.keeps_sites()),
  })

  pickups = fewest_pickups(complex, period, plan.sites)
  text = if pickups is some(days) {
    suggestion(days)
  } else {
    no_suggestion(complex, period, plan.sites)
  }

  problems.push(Problem { severity: :advice, text })
  Outlook { sites, problems, pickups: pickups else [] }
}

fn SiteOutlook.new(
  complex: Complex,
  stops: Set<Spot>,
  period: Period,
  site: Site,
  position: Int,
  extras: Int,
) -> SiteOutlook {
  proved require are_truck_stops(complex, stops)
  claim result.extras == extras and result.is_of(complex, period, site)
  claim result.warns_of_overflows(position)

  forecast = forecast_with(complex, period, site, extras)
  if forecast.overflows().is_empty() { return SiteOutlook { extras, forecast, warning: none } }
  why = if not has_room(complex, stops, site.spot) {
    "It's pinned where it can't have extras."
  } else if extras == period.most_at_a_site {
    "It has as many extras as one site may."
  } else {
    "The spare bins have run out."
  }

  warning = "Site {letter(position)} overflows on {overflow_days(forecast, date_name)}. {why}"
  SiteOutlook { extras, forecast, warning }
}

fn overflow_line(positions: [Int]) -> Text {
  claim every position in positions { result.contains(letter(position)) }

  letters = listed(positions.map(letter))
  if positions.size == 1 { "Site {letters} overflows." } else { "Sites {letters} overflow." }
}

spec fn says_what_to_book(text: [u8], offered: [Day], fewest: List<Day>?) -> Bool {
  days = fewest else return offered.is_empty() and text.starts_with(pickups_wont_do)
  offered == days
    and not text.starts_with(pickups_wont_do)
    and every day in days { text.contains(date_name(day)) }
}

const pickups_wont_do = "Pickups can't end every overflow"

fn suggestion(days: [Day]) -> Text {
  claim not result.starts_with(pickups_wont_do)
  claim every day in days { result.contains(date_name(day)) }

  dates = listed(days.map(day => date_name(day)))
  "With the spares as they are, {days.size.with_noun("more pickup")} would end every overflow, on {dates}."
}

fn no_suggestion(complex: Complex, period: Period, sites: [Site]) -> Text {
  claim result.starts_with(pickups_wont_do)

  day = first_overflow_despite_pickups(complex, period, sites)
    else panic("no pickups end the overflows")
  "{pickups_wont_do} with the spares as they are. Even with one on every free date, {date_name(day)} would still overflow."
}

// What would end the overflows. `without_room` has the letters of the sites where extras can't.
fn advice(remedy: Remedy?, without_room: [Text], keeps_sites: Bool) -> Text {
  claim if remedy is some(needed) { result.contains(figures_of(needed)) }

  var sentences = List<Text>()
  if remedy is some(needed) {
    scope = if without_room.is_empty() { "" } else { " at the sites that can take extras" }
    sentences.push("To end every overflow{scope}, it takes {figures_of(needed)}.")
    if not Range.spare_bins.has(needed.spare_bins) or not Range.bins.has(needed.most_at_a_site) {
      sentences.push(
        "That's more than this page allows, which is {Range.spare_bins.most} spares and a limit of {Range.bins.most}."
      )
      sentences.push(
        if keeps_sites {
          "More pickup days or larger bins may help. {for_more_sites}"
        } else {
          "More pickup days, more sites or larger bins may help."
        }
      )
    }
  }

  if not without_room.is_empty() {
    noun = if without_room.size == 1 { "site" } else { "sites" }
    sentences.push("No extras can go to {noun} {listed(without_room)}, so spares won't help there.")
  }

  sentences.join(" ")
}

fn figures_of(remedy: Remedy) -> Text {
  "{remedy.spare_bins.with_noun("spare bin")} in all, and a limit of {remedy.most_at_a_site.with_commas()} for “Most extras at one site”"
}

spec fn SiteOutlook.is_of(self, complex: Complex, period: Period, site: Site) -> Bool {
  is_true_period(@forecast, complex.settings, period, site.daily_grams, site.bins + @extras)
}

spec fn SiteOutlook.warns_of_overflows(self, position: Int) -> Bool {
  text = @warning else return @forecast.never_overflows()
  not @forecast.never_overflows() and warns_of(text, position, @forecast, date_name)
}

spec fn is_clear(complex: Complex, plan: Plan, sites: [SiteOutlook]) -> Bool {
  (every door, _ in complex.entrances { plan.trips.has(door) })
    and every site in sites { site.forecast.never_overflows() }
}

pub fn Outlook.extras(self) -> Int { @sites.sum(site => site.extras) }

pub fn Outlook.has_danger(self) -> Bool { @problems.any(problem => problem.severity == :danger) }

pub fn Outlook.overflowing_sites(self) -> Int { @sites.count(site => site.warning is not none) }

// Each period's overflowing sites all count. The other problems are the same in every period, so
// they count once.
pub fn problem_count(complex: Complex, plan: Plan, outlooks: Map<Int, Outlook>) -> Int {
  if outlooks.is_empty() { return 0 }
  overflowing = outlooks.map((_, outlook) => outlook.overflowing_sites()).sum()
  overflowing + stranded(complex, plan).size + pins_to_wheel(complex, plan).size
}
