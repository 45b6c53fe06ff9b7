// Temporary extra bins for a busy period. They stand at the sites that are already planned, so
// nobody's walk changes.
import time
import ./calendar { Calendar, Day, Mark, PeriodExtra, long_ago }
import ./complex { Complex, Period, PeriodStart }
import ./forecast { Forecast }
import ./grid { Spot }
import ./plan { Site }
import ./roads { are_truck_stops, truck_stops }
import ./sizing { has_room, may_grow }
import ./waste {
  calendar_is_true, is_first_pickup_from, is_true_calendar, is_true_period, marked,
  spills_in_period, waiting, waits_no_longer,
}
import ./words { date_name }

pub const season_name = "Kimchi season"

// The coming season is taken to start on the third Saturday of November.
pub fn coming_season(today: time.Date) -> Period {
  year = if today.month == 12 { today.year + 1 } else { today.year }
  earliest = time.Date { year: year.clamp(2000, 2999), month: 11, day: 15 }
  saturday = earliest.with_day(15 + (5 - Int(calendar.weekday(earliest.day_number()))).floor_mod(7))
  Period { name: season_name, start: PeriodStart.of(saturday) else panic("the year was clamped") }
}

pub fn title_of(period: Period) -> Text {
  if period.name.is_blank() { "Unnamed period" } else { period.name }
}

pub fn dates_of(period: Period) -> Text {
  "{date_name(first_day(period))} to {date_name(last_day(period))}"
}

pub fn first_day(period: Period) -> Day { period.start.day_number() }

pub fn last_day(period: Period) -> Day { first_day(period) + period.days - 1 }

pub fn calendar_for(complex: Complex, period: Period) -> Calendar {
  claim is_true_calendar(result, complex.settings, period)

  period_extra = PeriodExtra {
    percent: period.extra,
    first_day: first_day(period),
    last_day: last_day(period),
  }

  var marks = Map<Int, Mark>()
  for day in first_day(period)..span_end(complex, period) {
    invariant every other: Int {
      marks.get(other)
        == if first_day(period) <= other < day { marked(period, other) } else { none }
    }

    if period.mark_on(day) is some(mark) { marks[day] = mark }
  }

  calendar = Calendar { ..complex.settings.calendar(), period_extra, marks }
  proof calendar_is_true(calendar, complex.settings, period)
  calendar
}

// The period's waste is still there after its last day, so its span goes on, and the extras stay,
// until the next usual pickup. This is that pickup's day, which isn't itself in the span.
pub fn span_end(complex: Complex, period: Period) -> Day {
  claim is_first_pickup_from(complex.settings, period.start.day_number() + period.days, result)

  complex.settings.calendar().next_usual_pickup(last_day(period))
}

pub fn forecast_with(complex: Complex, period: Period, site: Site, extras: Int) -> Forecast {
  claim is_true_period(result, complex.settings, period, site.daily_grams, site.bins + extras)

  capacity = (site.bins + extras) * complex.settings.bin_grams()
  until = span_end(complex, period)
  Forecast(calendar_for(complex, period), first_day(period), until, site.daily_grams, capacity)
}

pub spec fn overflows_with(complex: Complex, period: Period, site: Site, extras: Int) -> Bool {
  spills_in_period(complex.settings, period, site.daily_grams, site.bins + extras)
}

spec fn is_at_limit(complex: Complex, period: Period, site: Site, extras: Int) -> Bool {
  extras == period.most_at_a_site or not may_grow(complex, site.spot)
}

// How far a site would overflow at its worst, and how many extras it can use against that.
data Need { grams: Int, bins: Size }

// This leaves out the limit on extras at one site.
fn need_of(complex: Complex, stops: Set<Spot>, period: Period, site: Site) -> Need {
  proved require are_truck_stops(complex, stops)
  claim result.bins == 0 or may_grow(complex, site.spot)
  claim every extras in 0..result.bins { overflows_with(complex, period, site, extras) }
  claim every extras: Size {
    extras < result.bins or not is_short(complex, period, site, extras)
  }

  forecast = forecast_with(complex, period, site, 0)
  grams = max(forecast.peak().grams - forecast.capacity, 0)
  if not has_room(complex, stops, site.spot) { return Need { grams, bins: 0 } }
  Need { grams, bins: grams.ceil_div(complex.settings.bin_grams()) }
}

// The site can take extras, and overflows with this many.
pub spec fn is_short(complex: Complex, period: Period, site: Site, extras: Int) -> Bool {
  may_grow(complex, site.spot) and overflows_with(complex, period, site, extras)
}

// The fewest spares and the lowest limit that end every overflow at the sites that can take extras.
pub data Remedy { spare_bins: Int, most_at_a_site: Int }

pub fn Remedy.new(complex: Complex, period: Period, sites: [Site]) -> Remedy {
  wanted = extras_wanted(complex, period, sites)
  Remedy { spare_bins: wanted.sum(), most_at_a_site: wanted.max() else 0 }
}

fn extras_wanted(complex: Complex, period: Period, sites: [Site]) -> List<Int> {
  claim result.size == sites.size and every i, site in sites {
    result[i] >= 0 and every extras: Size {
      is_short(complex, period, site, extras) == (extras < result[i])
    }
  }

  stops = truck_stops(complex)
  sites.map(site => Int(need_of(complex, stops, period, site).bins))
}

// Entering these figures, or larger ones, ends every overflow at the sites that can take extras.
// Entering less of either doesn't.
pub proof fn remedy_is_exact(
  complex: Complex,
  period: Period,
  sites: [Site],
  entered: Period,
  extras: [Int],
) {
  require entered
    == Period { ..period, spare_bins: entered.spare_bins, most_at_a_site: entered.most_at_a_site }
  require are_well_placed(complex, entered, sites, extras)
  claim if Remedy(complex, period, sites) returns remedy {
    (entered.spare_bins >= remedy.spare_bins and entered.most_at_a_site >= remedy.most_at_a_site)
      == every i, site in sites { not is_short(complex, entered, site, extras[i]) }
  }

  spec wanted = extras_wanted(complex, period, sites)

  // The two figures have no effect on the waste, so each site still wants as many extras.
  prove every day: Day {
    waiting(complex.settings, entered, day) == waiting(complex.settings, period, day)
  } by {
    waits_no_longer(complex.settings, entered, long_ago, period, long_ago, day)
    waits_no_longer(complex.settings, period, long_ago, entered, long_ago, day)
  }

  prove every site in sites {
    every bins: Int {
      overflows_with(complex, entered, site, bins) == overflows_with(complex, period, site, bins)
    }
  }

  prove every i, site in sites {
    extras[i] <= wanted[i]
      and is_short(complex, entered, site, extras[i]) == (extras[i] < wanted[i])
  }

  sums_differ_if_items_do(extras, wanted)
}

proof fn sums_differ_if_items_do(less: [Int], more: [Int]) {
  require less.size == more.size and every i in 0..less.size { less[i] <= more[i] }
  decreases less.size
  claim less.sum() <= more.sum()
  claim (less.sum() == more.sum()) == every i in 0..less.size { less[i] == more[i] }

  if less.size > 0 {
    sums_differ_if_items_do(less[..less.size - 1], more[..more.size - 1])
  }
}

// The number of extra bins for each of the sites.
pub fn extras_for(complex: Complex, period: Period, sites: [Site]) -> List<Int> {
  claim are_well_placed(complex, period, sites, result)

  stops = truck_stops(complex)
  needs = sites.map(site => {
    need = need_of(complex, stops, period, site)
    Need { ..need, bins: min(need.bins, period.most_at_a_site) }
  })

  share_out(needs, complex.settings.bin_grams(), period.spare_bins)
}

pub spec fn are_well_placed(
  complex: Complex,
  period: Period,
  sites: [Site],
  extras: [Int],
) -> Bool {
  extras.size == sites.size and extras.sum() <= period.spare_bins and every i, site in sites {
    0 <= extras[i] <= period.most_at_a_site
      // An extra only goes where new bins may, and where the site would overflow without it.
      and (extras[i] == 0
        or (may_grow(complex, site.spot) and overflows_with(complex, period, site, extras[i] - 1)))
      // No spare is held back from a site that overflows and could take it.
      and if overflows_with(complex, period, site, extras[i]) {
        is_at_limit(complex, period, site, extras[i]) or extras.sum() == period.spare_bins
      }
  }
}

// Each spare bin in turn goes to the site that would still overflow the most.
fn share_out(needs: [Need], bin_grams: Int, spares: Size) -> List<Int> {
  claim result.size == needs.size and result.sum() <= spares
  claim every i, need in needs { 0 <= result[i] <= need.bins }

  // No spare is held back while a site could use it.
  claim result.sum() == spares or every i, need in needs { result[i] == need.bins }

  var given = List.filled(needs.size, 0)
  for used in 0..spares {
    invariant given.size == needs.size and given.sum() == used

    given[neediest(needs, given, bin_grams) else break] += 1
  }

  given
}

fn neediest(needs: [Need], given: [Int], bin_grams: Int) -> Int? {
  require given.size == needs.size
  claim if result is some(i) { 0 <= i < needs.size and given[i] < needs[i].bins }
  claim if result is none {
    every i, need in needs { given[i] >= need.bins }
  }

  var worst: (Int, Int)? = none
  for i, need in needs {
    if given[i] >= need.bins { continue }
    grams = need.grams - given[i] * bin_grams
    if worst is some((_, most)) and most >= grams { continue }
    worst = (i, grams)
  }

  (try worst).0
}
