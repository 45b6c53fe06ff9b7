// What the page's warnings have to say. The claims in report and outlook are stated in these terms.
import ./booking { suggestion_is_best, with_pickups }
import ./calendar { Day }
import ./complex { Complex, Period }
import ./forecast { Forecast }
import ./grid { Spot }
import ./outlook { Outlook }
import ./plan { Plan }
import ./report { Problem, problems }
import ./roads { is_outdoors, truck_gets_to }
import ./siting { is_in_truck_reach, suits_a_site }
import ./waste {
  days_after_monday, is_in_span, marked, same_weekday_is_alike, shows_no_false_overflow, spills,
}
import ./words { date_name, letter, names_each_overflow, names_the_day, weekday_name }

pub spec fn is_all_well(complex: Complex, plan: Plan) -> Bool {
  (every door, _ in complex.entrances { plan.trips.has(door) })
    and (every _, trip in plan.trips { trip.meters <= complex.settings.walk_goal })
    and (every site in plan.sites {
      site.week.never_overflows() and suits_a_site(complex, site.spot)
    })
    and plan.sites.size <= complex.settings.most_sites
    and not has_cut_off_road(complex)
    and is_as_kept(complex, plan)
}

spec fn is_as_kept(complex: Complex, plan: Plan) -> Bool {
  kept = complex.kept_sites else return true
  (every spot in kept { plan.spots().has(spot) })
    and every site in plan.sites { kept.has(site.spot) or complex.pins.has(site.spot) }
}

// No kept site goes, and no other but a pin comes, without a warning that names it.
pub spec fn reports_changes_to_kept(shown: [Problem], complex: Complex, plan: Plan) -> Bool {
  kept = complex.kept_sites else return true
  (every spot in kept {
    plan.spots().has(spot) or any problem in shown { says_left_out(problem.text, spot) }
  })
    and every position, site in plan.sites {
      kept.has(site.spot)
        or complex.pins.has(site.spot)
        or any problem in shown { says_stopgap(problem.text, position) }
    }
}

pub spec fn says_left_out(text: [u8], spot: Spot) -> Bool {
  text.starts_with("The kept site at column {spot.x}, row {spot.y} is left out")
}

pub spec fn says_stopgap(text: [u8], position: Int) -> Bool {
  text.starts_with("New site {letter(position)} isn't one that you kept.")
}

pub spec fn has_cut_off_road(complex: Complex) -> Bool {
  any spot in complex.truck_roads {
    is_outdoors(complex, spot) and not truck_gets_to(complex, spot)
  }
}

// Each entrance that has no site is named in a danger.
pub spec fn reports_stranded(shown: [Problem], complex: Complex, plan: Plan) -> Bool {
  every door, entrance in complex.entrances {
    plan.trips.has(door) or any problem in shown {
      problem.severity == :danger and leaves_out(problem.text, entrance.name)
    }
  }
}

pub spec fn leaves_out(text: [u8], name: [u8]) -> Bool {
  text.starts_with("This plan is incomplete.") and text.contains(name)
}

// Each site that the truck can't reach is named, with what its forecast depends on.
pub spec fn reports_wheeling(shown: [Problem], complex: Complex, plan: Plan) -> Bool {
  every position, site in plan.sites {
    is_in_truck_reach(complex, site.spot)
      or any problem in shown { says_to_wheel(problem.text, position) }
  }
}

pub spec fn says_to_wheel(text: [u8], position: Int) -> Bool {
  text.starts_with("Pinned site {letter(position)} is ")
    and text.ends_with(
      "Its forecast holds only if someone takes its bins to the truck on each pickup day."
    )
}

pub spec fn reports_overflows(
  shown: [Problem],
  position: Int,
  forecast: Forecast,
  day_name: fn(Int) -> Text,
) -> Bool {
  forecast.never_overflows() or any problem in shown {
    problem.severity == :danger and warns_of(problem.text, position, forecast, day_name)
  }
}

spec fn is_about(text: [u8], position: Int) -> Bool {
  text.starts_with("Site {letter(position)} overflows ")
}

// The text says that the site at this position overflows, and gives each day and amount.
pub spec fn warns_of(
  text: [u8],
  position: Int,
  forecast: Forecast,
  day_name: fn(Int) -> Text,
) -> Bool {
  is_about(text, position) and names_each_overflow(text, forecast, day_name)
}

// From the manager's figures to the words: if a site would overflow on any day outside a period,
// a warning names that site and that day of the week.
pub proof fn every_overflow_is_reported(complex: Complex, plan: Plan, position: Int, day: Day) {
  require plan.keeps_rules(complex) and 0 <= position < plan.sites.size

  spec site = plan.sites[position]

  require spills(complex.settings, none, site.daily_grams, site.bins, day)

  claim if problems(complex, plan) returns shown { names_day(shown, position, weekday_name(day)) }

  spec evening = site.week.evenings[days_after_monday(day)]
  same_weekday_is_alike(complex.settings, day, evening.day)
  prove evening.grams > site.week.capacity and weekday_name(evening.day) == weekday_name(day)
  if problems(complex, plan) returns shown {
    prove every problem in shown {
      if names_each_overflow(problem.text, site.week, weekday_name) {
        problem.text.contains(weekday_name(evening.day))
      }
    } by {
      names_the_day(problem.text, site.week, weekday_name, days_after_monday(day))
    }
  }
}

// Likewise, if a site and its extras would overflow on any day in a period's span,
// the warning with its chart names that site and that date.
pub proof fn every_period_overflow_is_reported(
  complex: Complex,
  period: Period,
  plan: Plan,
  position: Int,
  day: Day,
) {
  require 0 <= position < plan.sites.size and is_in_span(complex.settings, period, day)

  spec site = plan.sites[position]
  claim if Outlook(complex, period, plan) returns outlook {
    bins = site.bins + outlook.sites[position].extras
    if spills(complex.settings, period, site.daily_grams, bins, day) {
      outlook.sites[position].warning is some(text)
        and is_about(text, position)
        and text.contains(date_name(day))
    }
  }

  if Outlook(complex, period, plan) returns outlook {
    spec forecast = outlook.sites[position].forecast
    spec at = day - period.start.day_number()
    spec bins = site.bins + outlook.sites[position].extras
    if spills(complex.settings, period, site.daily_grams, bins, day) {
      prove forecast.evenings[at].grams > forecast.capacity and forecast.evenings[at].day == day
      if outlook.sites[position].warning is some(text) {
        names_the_day(text, forecast, date_name, at)
      }
    }
  }
}

spec fn names_day(shown: [Problem], position: Int, day: [u8]) -> Bool {
  any problem in shown {
    is_about(problem.text, position) and problem.text.contains(day)
  }
}

// The harm would be to pay for the suggested trucks and still overflow, or to count on a truck that
// isn't coming.
pub proof fn booking_ends_every_overflow(complex: Complex, period: Period, plan: Plan) {
  claim if Outlook(complex, period, plan) returns before and not before.pickups.is_empty() {
    (every day in before.pickups { marked(period, day) != :no_truck })
      and if with_pickups(period, before.pickups) returns booked
          and Outlook(complex, booked, plan) returns after {
            every site in after.sites { site.forecast.never_overflows() }
          }
  }

  if Outlook(complex, period, plan) returns before and not before.pickups.is_empty() {
    if with_pickups(period, before.pickups) returns booked
        and Outlook(complex, booked, plan) returns after {
      suggestion_is_best(
        complex,
        period,
        plan.sites,
        before.pickups,
        booked,
        after.sites.map(site => site.extras),
      )
      prove every i, site in after.sites { site.forecast.never_overflows() } by {
        shows_no_false_overflow(
          site.forecast,
          complex.settings,
          booked,
          plan.sites[i].daily_grams,
          plan.sites[i].bins + site.extras,
        )
      }
    }
  }
}
