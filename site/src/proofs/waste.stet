// What's waiting on an evening only depends on the days since the truck last came.
part of waste

pub proof fn comes_weekly(settings: Settings, from: Int) {
  claim any day in from..from + 7 { usually_comes(settings, day) }

  prove usually_comes(
    settings,
    from + (Int(settings.pickups[0]) - days_after_monday(from)).floor_mod(7),
  )
}

pub proof fn piles_up_truly(
  calendar: Calendar,
  settings: Settings,
  period: Period?,
  from: Int,
  day: Int,
) {
  require has_true_days(calendar, settings, period) and long_ago <= from <= day <= end_of_time
  decreases day - from
  claim calendar.piled_up(from, day) == waiting_since(settings, period, from, day)

  if day > from { piles_up_truly(calendar, settings, period, from, day - 1) }
}

pub proof fn calendar_is_true(calendar: Calendar, settings: Settings, period: Period?) {
  require has_true_days(calendar, settings, period)
  claim is_true_calendar(calendar, settings, period)

  prove every day: Day {
    calendar.piled_up(long_ago, day) == waiting(settings, period, day)
  } by {
    piles_up_truly(calendar, settings, period, long_ago, day)
  }
}

// With the same waste, and a pickup on each of `more`'s mornings, no more is waiting.
pub proof fn waits_no_longer(
  settings: Settings,
  less: Period,
  less_from: Int,
  more: Period,
  more_from: Int,
  day: Int,
) {
  require less.start == more.start and less.days == more.days and less.extra == more.extra
  require more_from <= day and every morning in max(more_from, less_from + 1)..=day {
    if morning == more_from or truck_comes(settings, more, morning) {
      truck_comes(settings, less, morning)
    }
  }

  decreases day - more_from
  claim waiting_since(settings, less, less_from, day)
    <= waiting_since(settings, more, more_from, day)

  if day > more_from {
    waits_no_longer(settings, less, less_from, more, more_from, day - 1)
  }
}

pub proof fn shows_no_false_overflow(
  forecast: Forecast,
  settings: Settings,
  period: Period,
  daily_grams: Int,
  bins: Int,
) {
  require is_true_period(forecast, settings, period, daily_grams, bins)
  claim forecast.never_overflows() or spills_in_period(settings, period, daily_grams, bins)
}
