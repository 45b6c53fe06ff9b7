// What the manager's figures mean for the bins. The claims about forecasts are stated in these
// terms, which use nothing of the calendar's code, so that they don't share a slip with it.
import time
import ./calendar { Calendar, Day, Mark, end_of_time, long_ago }
import ./complex { Period, Settings }
import ./forecast { Forecast }

part proofs/waste

// Day 0, January 1, 1970, was a Thursday.
pub spec fn days_after_monday(day: Int) -> Int { (day + 3).floor_mod(7) }

pub spec fn usually_comes(settings: Settings, day: Int) -> Bool {
  any pickup in settings.pickups { Int(pickup) == days_after_monday(day) }
}

// A period's span runs from its first day to the evening before the first usual pickup after its
// last.
pub spec fn is_in_span(settings: Settings, period: Period, day: Int) -> Bool {
  start = period.start.day_number()
  day >= start
    and every since in start + period.days..day + 1 { not usually_comes(settings, since) }
}

pub spec fn marked(period: Period, day: Int) -> Mark? {
  if -719_528 <= day <= 2_932_896 { period.marks.get(time.Date.from_day_number(day)) } else { none }
}

pub spec fn truck_comes(settings: Settings, period: Period?, day: Int) -> Bool {
  if period is some(busy) and is_in_span(settings, busy, day) and marked(busy, day) is some(mark) {
    return mark == :extra_pickup
  }

  usually_comes(settings, day)
}

// What's thrown away on this day, in percent of an ordinary weekday's waste.
pub spec fn thrown_away(settings: Settings, period: Period?, day: Int) -> Int {
  weekend = if days_after_monday(day) >= 5 { settings.weekend_extra } else { 0 }
  busy = period else return 100 + weekend
  start = busy.start.day_number()
  100 + weekend + if start <= day < start + busy.days { busy.extra } else { 0 }
}

// What's in the bins on this day's evening: all that's been thrown away since the truck last came.
pub spec fn waiting(settings: Settings, period: Period?, day: Int) -> Int {
  waiting_since(settings, period, long_ago, day)
}

// The same, supposing that the truck came on the morning of `from` too.
pub spec fn waiting_since(settings: Settings, period: Period?, from: Int, day: Int) -> Int {
  decreases day - from
  claim result >= thrown_away(settings, period, day)

  today = thrown_away(settings, period, day)
  if day <= from or truck_comes(settings, period, day) { return today }
  today + waiting_since(settings, period, from, day - 1)
}

// Outside a period, all Mondays are alike, and so on.
pub proof fn same_weekday_is_alike(settings: Settings, day: Day, other: Day) {
  require days_after_monday(day) == days_after_monday(other)
  claim waiting(settings, none, day) == waiting(settings, none, other)
}

// Outside its span, a period and its marks change nothing.
pub proof fn is_ordinary_outside_the_span(settings: Settings, period: Period, day: Day) {
  require not is_in_span(settings, period, day)
  claim waiting(settings, period, day) == waiting(settings, none, day)
}

// More is waiting on this day's evening than this many bins hold.
pub spec fn spills(
  settings: Settings,
  period: Period?,
  daily_grams: Int,
  bins: Int,
  day: Int,
) -> Bool {
  daily_grams * waiting(settings, period, day) > bins * settings.bin_kilograms * 1000 * 100
}

pub spec fn spills_in_period(
  settings: Settings,
  period: Period,
  daily_grams: Int,
  bins: Int,
) -> Bool {
  any day: Day {
    is_in_span(settings, period, day) and spills(settings, period, daily_grams, bins, day)
  }
}

// The calendar has the right waste and the right pickups, and so the right backlog, on every day.
pub spec fn is_true_calendar(calendar: Calendar, settings: Settings, period: Period?) -> Bool {
  has_true_days(calendar, settings, period) and every day: Day {
    calendar.piled_up(long_ago, day) == waiting(settings, period, day)
  }
}

pub spec fn has_true_days(calendar: Calendar, settings: Settings, period: Period?) -> Bool {
  every day in long_ago..=end_of_time {
    calendar.share(day) == thrown_away(settings, period, day)
      and calendar.is_pickup(day) == truck_comes(settings, period, day)
      and calendar.is_usual_pickup(day) == usually_comes(settings, day)
  }
}

// An ordinary week runs from a Monday to a Sunday. Day 4 was the first Monday.
pub spec fn is_true_week(
  forecast: Forecast,
  settings: Settings,
  daily_grams: Int,
  bins: Int,
) -> Bool {
  forecast.evenings.size == 7 and is_true_forecast(forecast, settings, none, 4, daily_grams, bins)
}

// A period's forecast covers its span.
pub spec fn is_true_period(
  forecast: Forecast,
  settings: Settings,
  period: Period,
  daily_grams: Int,
  bins: Int,
) -> Bool {
  start = period.start.day_number()
  is_first_pickup_from(settings, start + period.days, start + forecast.evenings.size)
    and is_true_forecast(forecast, settings, period, start, daily_grams, bins)
}

pub spec fn is_first_pickup_from(settings: Settings, from: Int, pickup: Int) -> Bool {
  pickup >= from
    and usually_comes(settings, pickup)
    and every day in from..pickup { not usually_comes(settings, day) }
}

// The forecast is of this waste in this many bins, with an evening for each day from `from` on.
// Its grams are rounded up.
spec fn is_true_forecast(
  forecast: Forecast,
  settings: Settings,
  period: Period?,
  from: Int,
  daily_grams: Int,
  bins: Int,
) -> Bool {
  forecast.capacity == bins * settings.bin_kilograms * 1000
    and every i, evening in forecast.evenings {
      evening.day == from + i
        and evening.grams == (daily_grams * waiting(settings, period, from + i)).ceil_div(100)
    }
}
