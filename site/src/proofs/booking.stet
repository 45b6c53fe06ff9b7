// A period is clear exactly when the spares are enough for each evening. Each suggested pickup ends
// a run of days in which every booking that works has one, and those runs don't overlap.
part of booking

spec fn extras_needed(settings: Settings, site: Site, backlog: Int) -> Int {
  opaque

  claim result >= 0

  max(
    (site.daily_grams * backlog).ceil_div(100).ceil_div(settings.bin_kilograms * 1000) - site.bins,
    0,
  )
}

spec fn fits(complex: Complex, period: Period, site: Site, backlog: Int) -> Bool {
  extras = extras_needed(complex.settings, site, backlog)
  extras == 0 or (may_grow(complex, site.spot) and extras <= period.most_at_a_site)
}

spec fn is_enough(complex: Complex, period: Period, sites: [Site], backlog: Int) -> Bool {
  opaque

  (every site in sites { fits(complex, period, site, backlog) })
    and sites.sum(site => extras_needed(complex.settings, site, backlog)) <= period.spare_bins
}

spec fn is_always_enough(complex: Complex, period: Period, sites: [Site]) -> Bool {
  every day: Day {
    if is_in_span(complex.settings, period, day) {
      is_enough(complex, period, sites, waiting(complex.settings, period, day))
    }
  }
}

// The spares are enough on this day's evening if the truck also comes on `from`.
spec fn holds(complex: Complex, period: Period, sites: [Site], from: Int, day: Int) -> Bool {
  is_enough(complex, period, sites, waiting_since(complex.settings, period, from, day))
}

spec fn is_covered(complex: Complex, period: Period, sites: [Site], days: [Day], day: Int) -> Bool {
  holds(complex, period, sites, long_ago, day)
    or any pickup in days { pickup <= day and holds(complex, period, sites, pickup, day) }
}

// Some evening overflows unless there's a further pickup after `from`, and by `until`.
spec fn needs_one(complex: Complex, period: Period, sites: [Site], from: Int, until: Int) -> Bool {
  opaque

  from >= long_ago and any day: Day {
    is_in_span(complex.settings, period, day)
      and not holds(complex, period, sites, from, day)
      and every since in until + 1..=day { not is_open(complex.settings, period, since) }
  }
}

// The last of the first `count` days.
spec fn after(days: [Day], count: Int) -> Int {
  if 0 < count <= days.size { days[count - 1] } else { long_ago }
}

spec fn each_is_needed(complex: Complex, period: Period, sites: [Site], days: [Day]) -> Bool {
  every i, day in days { needs_one(complex, period, sites, after(days, i), day) }
}

proof fn enough_for_less(
  complex: Complex,
  one: Period,
  other: Period,
  sites: [Site],
  less: Int,
  more: Int,
) {
  require 0 <= less <= more and is_enough(complex, one, sites, more)
  require one.spare_bins == other.spare_bins and one.most_at_a_site == other.most_at_a_site
  claim is_enough(complex, other, sites, less)

  prove every site in sites {
    extras_needed(complex.settings, site, less) <= extras_needed(complex.settings, site, more)
  }
}

proof fn clear_means_enough(complex: Complex, period: Period, sites: [Site], extras: [Int]) {
  require are_well_placed(complex, period, sites, extras)
  require every i, site in sites { not overflows_with(complex, period, site, extras[i]) }
  claim is_always_enough(complex, period, sites)

  prove every day: Day {
    if is_in_span(complex.settings, period, day) {
      is_enough(complex, period, sites, waiting(complex.settings, period, day))
    }
  } by {
    spec backlog = waiting(complex.settings, period, day)
    prove every i, site in sites { extras_needed(complex.settings, site, backlog) <= extras[i] }
  }
}

// The fullest evening of the span, up to this day.
spec fn fullest(settings: Settings, period: Period, last: Day) -> Day {
  decreases last
  claim if last >= period.start.day_number() { is_in_span(settings, period, result) }
  claim every day: Day {
    if day <= last and is_in_span(settings, period, day) {
      waiting(settings, period, day) <= waiting(settings, period, result)
    }
  }

  if last <= period.start.day_number() or last == 0 { return last }
  earlier = fullest(settings, period, last - 1)
  if is_in_span(settings, period, last)
      and waiting(settings, period, last) > waiting(settings, period, earlier) {
    last
  } else {
    earlier
  }
}

proof fn enough_means_clear(complex: Complex, period: Period, sites: [Site], extras: [Int]) {
  require are_well_placed(complex, period, sites, extras)
    and is_always_enough(complex, period, sites)
  claim every i, site in sites { not overflows_with(complex, period, site, extras[i]) }

  spec peak_day = fullest(complex.settings, period, end_of_time)
  spec peak = waiting(complex.settings, period, peak_day)
  spec wanted = sites.map(site => extras_needed(complex.settings, site, peak))
  prove is_enough(complex, period, sites, peak)
  prove every i, site in sites {
    extras[i] <= wanted[i]
      and if overflows_with(complex, period, site, extras[i]) { extras[i] < wanted[i] }
  } by {
    overflows_at_the_peak(complex, period, site, extras[i], peak)
  }
}

proof fn overflows_at_the_peak(
  complex: Complex,
  period: Period,
  site: Site,
  extras: Int,
  peak: Int,
) {
  require extras >= 0
  require every day: Day {
    if is_in_span(complex.settings, period, day) { waiting(complex.settings, period, day) <= peak }
  }

  claim if overflows_with(complex, period, site, extras) {
    extras < extras_needed(complex.settings, site, peak)
  }

  prove every day: Day {
    if is_in_span(complex.settings, period, day)
        and spills(complex.settings, period, site.daily_grams, site.bins + extras, day) {
      extras < extras_needed(complex.settings, site, peak)
    }
  }
}

proof fn covered_means_enough(
  complex: Complex,
  period: Period,
  sites: [Site],
  days: [Day],
  booked: Period,
) {
  require are_open_in_order(complex.settings, period, days) and has_pickups(period, days, booked)
  require every day: Day {
    if is_in_span(complex.settings, period, day) { is_covered(complex, period, sites, days, day) }
  }

  claim is_always_enough(complex, booked, sites)

  prove every day: Day {
    if is_in_span(complex.settings, booked, day) {
      is_enough(complex, booked, sites, waiting(complex.settings, booked, day))
    }
  } by {
    spec from: Int = days.first_where(
      pickup => pickup <= day and holds(complex, period, sites, pickup, day)
    ) else long_ago
    waits_no_longer(complex.settings, booked, long_ago, period, from, day)
    enough_for_less(
      complex,
      period,
      booked,
      sites,
      waiting(complex.settings, booked, day),
      waiting_since(complex.settings, period, from, day),
    )
  }
}

proof fn has_one(
  complex: Complex,
  period: Period,
  sites: [Site],
  from: Int,
  until: Int,
  tried: [Day],
  booked: Period,
) {
  require are_open_in_order(complex.settings, period, tried) and has_pickups(period, tried, booked)
  require is_always_enough(complex, booked, sites)
    and needs_one(complex, period, sites, from, until)
  claim any pickup in tried { from < pickup <= until }

  prove every day: Day {
    if is_in_span(complex.settings, period, day)
        and every pickup in tried { not (from < pickup <= day) } {
      holds(complex, period, sites, from, day)
    }
  } by {
    waits_no_longer(complex.settings, period, from, booked, long_ago, day)
    enough_for_less(
      complex,
      booked,
      period,
      sites,
      waiting_since(complex.settings, period, from, day),
      waiting(complex.settings, booked, day),
    )
  }
}

proof fn stays_ahead(
  complex: Complex,
  period: Period,
  sites: [Site],
  days: [Day],
  tried: [Day],
  booked: Period,
  count: Int,
) {
  require are_open_in_order(complex.settings, period, tried) and has_pickups(period, tried, booked)
  require is_always_enough(complex, booked, sites) and each_is_needed(complex, period, sites, days)
  require 0 <= count <= days.size
  decreases count
  claim count <= tried.size and every i in 0..count { tried[i] <= days[i] }

  if count > 0 {
    stays_ahead(complex, period, sites, days, tried, booked, count - 1)
    has_one(complex, period, sites, after(days, count - 1), days[count - 1], tried, booked)
  }
}
