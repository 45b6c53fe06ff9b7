// Which further pickups would end a period's overflows, with its spares as they're entered.
import time
import ./calendar { Day, Mark, end_of_time, long_ago }
import ./complex { Complex, Period, Settings }
import ./forecast { grams_waiting }
import ./period {
  are_well_placed, calendar_for, extras_for, first_day, forecast_with, overflows_with, span_end,
}
import ./plan { Site }
import ./roads { truck_stops }
import ./sizing { has_room, may_grow }
import ./waste {
  is_in_span, marked, piles_up_truly, spills, truck_comes, usually_comes, waiting, waiting_since,
  waits_no_longer,
}

part proofs/booking

// A pickup may be suggested on an unmarked date in the span that has no usual one.
spec fn is_open(settings: Settings, period: Period, day: Int) -> Bool {
  is_in_span(settings, period, day)
    and not usually_comes(settings, day)
    and marked(period, day) is none
}

fn open_days(complex: Complex, period: Period) -> List<Day> {
  claim every day: Day { result.has(day) == is_open(complex.settings, period, day) }

  usual = complex.settings.calendar()
  var days = List<Day>()
  for day in first_day(period)..span_end(complex, period) {
    if period.mark_on(day) is none and not usual.is_usual_pickup(day) { days.push(day) }
  }

  days
}

// Marks each of these days "Extra pickup", unless it has a mark already.
pub fn with_pickups(period: Period, days: [Day]) -> Period {
  claim has_pickups(period, days, result)

  var booked = copy period
  for day in days {
    if period.mark_on(day) is none { booked.marks[time.Date.from_day_number(day)] = :extra_pickup }
  }

  booked
}

spec fn has_pickups(period: Period, days: [Day], booked: Period) -> Bool {
  booked == Period { ..period, marks: booked.marks } and every day: Day {
    marked(booked, day)
      == if days.has(day) and marked(period, day) is none {
        Mark.extra_pickup
      } else {
        marked(period, day)
      }
  }
}

// Suppose that the manager books any open days, `tried`, and the spares are shared out afresh. If
// they're the suggested days, nothing overflows. And if nothing overflows, then there is a
// suggestion, which has no more days than she booked, and none earlier than her corresponding one.
pub proof fn suggestion_is_best(
  complex: Complex,
  period: Period,
  sites: [Site],
  tried: [Day],
  booked: Period,
  extras: [Int],
) {
  require are_open_in_order(complex.settings, period, tried) and has_pickups(period, tried, booked)
  require are_well_placed(complex, booked, sites, extras)

  spec is_clear = every i, site in sites { not overflows_with(complex, booked, site, extras[i]) }
  claim if fewest_pickups(complex, period, sites) returns some(days) and days == tried { is_clear }
  claim if is_clear and fewest_pickups(complex, period, sites) returns suggested {
    suggested is some(days) and days.size <= tried.size and every i, day in days { tried[i] <= day }
  }

  if is_clear { clear_means_enough(complex, booked, sites, extras) }
  if fewest_pickups(complex, period, sites) returns suggested {
    if suggested is some(days) {
      if days == tried {
        covered_means_enough(complex, period, sites, days, booked)
        enough_means_clear(complex, booked, sites, extras)
      }

      if is_clear {
        stays_ahead(complex, period, sites, days, tried, booked, days.size)
      }
    } else if is_clear {
      prove every day: Int { not needs_one(complex, period, sites, day, day) } by {
        if needs_one(complex, period, sites, day, day) {
          has_one(complex, period, sites, day, day, tried, booked)
        }
      }
    }
  }
}

spec fn are_open_in_order(settings: Settings, period: Period, days: [Day]) -> Bool {
  (every day in days { is_open(settings, period, day) }) and every later in 0..days.size {
    every earlier in 0..later { days[earlier] < days[later] }
  }
}

// The fewest pickups that end every overflow, each as late as it can be, or none if no pickups do.
//
// All the sites fill in step, so the spares only have to be enough for the fullest evening. A
// pickup is put off until an evening needs it, and then goes on the latest open day so far.
pub fn fewest_pickups(complex: Complex, period: Period, sites: [Site]) -> List<Day>? {
  claim if result is some(days) { are_open_in_order(complex.settings, period, days) }
  claim if result is some(days) {
    each_is_needed(complex, period, sites, days) and every day: Day {
      if is_in_span(complex.settings, period, day) { is_covered(complex, period, sites, days, day) }
    }
  }

  claim if result is none {
    any day: Int { needs_one(complex, period, sites, day, day) }
  }

  calendar = calendar_for(complex, period)
  open = open_days(complex, period)
  stops = truck_stops(complex)
  can_grow = sites.map(site => has_room(complex, stops, site.spot))
  var days = List<Day>(), latest_booked = long_ago, latest_open = long_ago
  for day in first_day(period)..span_end(complex, period) {
    invariant latest_booked == after(days, days.size)
      and long_ago <= latest_booked <= latest_open < day
    invariant latest_open == long_ago or is_open(complex.settings, period, latest_open)
    invariant every since in latest_open + 1..day { not is_open(complex.settings, period, since) }

    // Each pickup so far is one that no booking can do without, and they carry every evening so
    // far.
    invariant each_is_needed(complex, period, sites, days)
    invariant every done in first_day(period)..day {
      is_covered(complex, period, sites, days, done)
    }

    if open.has(day) { latest_open = day }
    proof piles_up_truly(calendar, complex.settings, period, latest_booked, day)
    proof piles_up_truly(calendar, complex.settings, period, latest_open, day)
    prove is_in_span(complex.settings, period, day)
    if can_hold(complex, period, sites, can_grow, calendar.backlog_since(latest_booked, day)) {
      continue
    }

    prove needs_one(complex, period, sites, latest_booked, latest_open)
    if not can_hold(complex, period, sites, can_grow, calendar.backlog_since(latest_open, day)) {
      prove needs_one(complex, period, sites, latest_open, latest_open)
      return none
    }

    days.push(latest_open)
    latest_booked = latest_open
  }

  days
}

// Whether the spares can be shared out so that every site holds this backlog.
fn can_hold(
  complex: Complex,
  period: Period,
  sites: [Site],
  can_grow: [Bool],
  backlog: Int,
) -> Bool {
  proved require can_grow.size == sites.size
    and every i, site in sites { can_grow[i] == may_grow(complex, site.spot) }
  claim result == is_enough(complex, period, sites, backlog)

  var total = 0
  for i, site in sites {
    invariant total == sites[..i].sum(done => extras_needed(complex.settings, done, backlog))
    invariant every done in 0..i { fits(complex, period, sites[done], backlog) }

    bins = grams_waiting(site.daily_grams, backlog).ceil_div(complex.settings.bin_grams())
    extras = max(bins - site.bins, 0)
    prove extras == extras_needed(complex.settings, site, backlog)
    if extras > if can_grow[i] { period.most_at_a_site } else { 0 } { return false }
    total += extras
  }

  total <= period.spare_bins
}

// The first day on which a site would overflow with a pickup on every open day, and the spares
// shared out afresh.
pub fn first_overflow_despite_pickups(complex: Complex, period: Period, sites: [Site]) -> Day? {
  booked = with_pickups(period, open_days(complex, period))
  extras = extras_for(complex, booked, sites)
  var first: Day? = none
  for i, site in sites {
    evening = forecast_with(complex, booked, site, extras[i]).overflows().first() else continue
    first = min(first else evening.day, evening.day)
  }

  first
}
