// Which further pickups would end a period's overflows, with its spares as they're entered.
import time
import ./calendar { Day, long_ago }
import ./complex { Complex, Period, Settings }
import ./forecast { grams_waiting }
import ./period { calendar_for, extras_for, first_day, forecast_with, removal_day }
import ./plan { Site }
import ./roads { truck_stops }
import ./sizing { has_room }

// A pickup may be suggested on an unmarked date in the span that has no usual one.
fn open_days(complex: Complex, period: Period) -> List<Day> {
  usual = complex.settings.calendar()
  var days = List<Day>()
  for day in first_day(period)..removal_day(complex, period) {
    if period.mark_on(day) is none and not usual.is_usual_pickup(day) { days.push(day) }
  }

  days
}

// Marks each of these days "Extra pickup", unless it has a mark already.
pub fn with_pickups(period: Period, days: [Day]) -> Period {
  var booked = copy period
  for day in days {
    if period.mark_on(day) is none { booked.marks[time.Date.from_day_number(day)] = :extra_pickup }
  }

  booked
}

// The fewest pickups that end every overflow, each as late as it can be, or none if no pickups do.
//
// All the sites fill in step, so the spares only have to be enough for the fullest evening. A
// pickup is put off until an evening needs it, and then goes on the latest open day so far.
pub fn fewest_pickups(complex: Complex, period: Period, sites: [Site]) -> List<Day>? {
  calendar = calendar_for(complex, period)
  open = open_days(complex, period)
  stops = truck_stops(complex)
  limits = sites.map(site => if has_room(complex, stops, site.spot) {
    Int(period.most_at_a_site)
  } else {
    0
  })

  var days = List<Day>(), latest_booked = long_ago, latest_open = long_ago
  for day in first_day(period)..removal_day(complex, period) {
    if open.has(day) { latest_open = day }
    if can_hold(
      complex.settings,
      sites,
      limits,
      period.spare_bins,
      calendar.backlog_since(latest_booked, day),
    ) {
      continue
    }

    if not can_hold(
      complex.settings,
      sites,
      limits,
      period.spare_bins,
      calendar.backlog_since(latest_open, day),
    ) {
      return none
    }

    days.push(latest_open)
    latest_booked = latest_open
  }

  days
}

// Whether the spares can be shared out so that every site holds this backlog.
fn can_hold(settings: Settings, sites: [Site], limits: [Int], spares: Int, backlog: Int) -> Bool {
  var total = 0
  for i, site in sites {
    extras =
      max(grams_waiting(site.daily_grams, backlog).ceil_div(settings.bin_grams()) - site.bins, 0)
    if extras > limits[i] { return false }
    total += extras
  }

  total <= spares
}

// The first day on which a site would overflow with a pickup on every open day, and the spares
// shared out afresh.
pub fn first_overflow_despite_pickups(complex: Complex, period: Period, sites: [Site]) -> Day? {
  booked = with_pickups(period, open_days(complex, period))
  extras = extras_for(complex, booked, sites)
  var first: Day? = none
  for i, site in sites {
    evening = forecast_with(complex, booked, site, extras[i]).overflows().first() else continue
    first = min(first else evening.day, evening.day)
  }

  first
}
