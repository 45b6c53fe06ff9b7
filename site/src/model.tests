// Compares whole plans with a slow, plain model that shares none of their code but the letters.
import random
import time
import ./complex { Complex, Period, Settings }
import ./generated_complexes { Sketch, busy, drawn, edited_since_keeping, with_any_marks }
import ./grid { Area, Spot }
import ./outlook { Outlook }
import ./periods { Periods }
import ./plan { Site }
import ./report { Problem, problems }
import ./search { best_plan }
import ./siting { allowed_spots }
import ./words { letter }

// Tries every pair of spots, over and over, until no walk gets shorter.
fn walks_from(complex: Complex, door: Spot) -> Map<Spot, Int> {
  ground = Set.of(complex.footpaths.keys() + complex.entrances.keys())
  var meters = Map.of([door], spot => (spot, 0))
  loop {
    before = copy meters
    for from, so_far in before {
      for to in ground {
        corners = [Spot(from.x, to.y), Spot(to.x, from.y)]
        step = match ((from.x - to.x).abs(), (from.y - to.y).abs()) {
          (0, 1) | (1, 0) => 5
          (1, 1) if not corners.any(corner => ground.has(corner)) => 7
          (1, 1) if is_on_long_diagonal(ground, from, to) => 7
          else => continue
        }

        meters[to] = min(meters.get(to) else 9999, so_far + step)
      }
    }

    if meters == before { return meters }
  }
}

// Whether some four spots in a row include these two.
fn is_on_long_diagonal(ground: Set<Spot>, from: Spot, to: Spot) -> Bool {
  [-2, -1, 0].any(first => [first, first + 1, first + 2, first + 3].all(steps => {
    place = (from.x + steps * (to.x - from.x), from.y + steps * (to.y - from.y))
    ground.any(spot => (Int(spot.x), Int(spot.y)) == place)
  }))
}

fn meters_apart(a: Spot, b: Spot) -> F64 {
  F64((5 * (a.x - b.x)).pow(2) + (5 * (a.y - b.y)).pow(2)).sqrt()
}

fn holds(area: Area, spot: Spot) -> Bool {
  area.west <= spot.x <= area.east and area.north <= spot.y <= area.south
}

// Creeps along the line, in steps that are small enough to miss no square or spot, and looks for a
// point that has a roof on both sides of it.
fn goes_indoors(complex: Complex, from: Spot, to: Spot) -> Bool {
  if from == to { return false }
  steps = 2 * max((to.x - from.x).abs(), 1) * max((to.y - from.y).abs(), 1)
  for step in 1..steps {
    along = F64(step) / F64(steps)
    x = F64(from.x) + along * F64(to.x - from.x)
    y = F64(from.y) + along * F64(to.y - from.y)
    for slant in [0.001, -0.001] {
      around = [(x - 0.001, y - slant), (x + 0.001, y + slant)]
      if around.all(point => complex.buildings.any(building => is_under(building.area, point))) {
        return true
      }
    }
  }

  false
}

fn is_under(roof: Area, point: (F64, F64)) -> Bool {
  F64(roof.west) < point.0 < F64(roof.east) and F64(roof.north) < point.1 < F64(roof.south)
}

fn outdoor_roads(complex: Complex) -> List<Spot> {
  complex.truck_roads.keys()
    .filter(spot => complex.buildings.all(building => not holds(building.area, spot)))
}

// Each spot of road takes the earliest name among those that it touches, until none changes. So a
// piece ends up named after its first spot in reading order.
fn usable_roads(complex: Complex) -> List<Spot> {
  roads = outdoor_roads(complex)
  var names = Map.of(roads, spot => (spot, (spot.y, spot.x)))
  loop {
    before = copy names
    for spot in roads {
      for other in roads.filter(other => meters_apart(spot, other) < 8.0) {
        if before[other] < names[spot] { names[spot] = before[other] }
      }
    }

    if names == before { break }
  }

  gated = roads.filter(spot => complex.gates.has(spot)).map(gate => names[gate])
  if not gated.is_empty() { return roads.filter(spot => gated.has(names[spot])) }
  largest = names.values().min_by(name => (-names.values().count(other => other == name), name))
  roads.filter(spot => names[spot] == largest)
}

fn suits(complex: Complex, spot: Spot) -> Bool {
  if not complex.footpaths.has(spot) { return false }
  if complex.truck_roads.has(spot) or complex.entrances.has(spot) { return false }
  if complex.buildings.any(building => holds(building.area, spot)) { return false }
  if complex.no_bin_areas.any(area => holds(area, spot)) { return false }
  clearance = F64(complex.settings.window_clearance)
  complex.windows.all(window => meters_apart(spot, window) >= clearance)
    and is_reached(complex, spot)
}

fn is_reached(complex: Complex, spot: Spot) -> Bool {
  reach = F64(complex.settings.truck_reach)
  usable_roads(complex)
    .any(stop => meters_apart(spot, stop) <= reach and not goes_indoors(complex, spot, stop))
}

pub fn can_grow(complex: Complex, spot: Spot) -> Bool {
  suits(complex, spot) and complex.pins.get(spot)?.has_room != false
}

fn is_collected(settings: Settings, date: time.Date) -> Bool {
  settings.pickups.any(pickup => Int(pickup) + 1 == date.weekday())
}

fn later(date: time.Date, days: Int) -> time.Date {
  date.plus_days(days) else panic("no such date")
}

// Fills the bins day by day, from two weeks earlier, and gives the grams on each of these evenings.
fn evenings(
  settings: Settings,
  period: Period?,
  daily_grams: Int,
  dates: [time.Date],
) -> List<Int> {
  var hundredths = 0, seen = List<Int>()
  for date in later(dates[0], -14).through(dates[dates.size - 1]) {
    // The dates are the period's span.
    mark = if dates.has(date) { period?.marks.get(date) } else { none }
    if mark == :extra_pickup or (is_collected(settings, date) and mark != :no_truck) {
      hundredths = 0
    }

    hundredths += daily_grams * 100
    if date.weekday() >= 6 { hundredths += daily_grams * settings.weekend_extra }
    if period is some(current) and current.start <= date < later(current.start, current.days) {
      hundredths += daily_grams * current.extra
    }

    if dates.has(date) { seen.push((hundredths + 99) / 100) }
  }

  seen
}

pub fn week_of(settings: Settings, daily_grams: Int) -> List<Int> {
  monday = time.Date { year: 2027, month: 1, day: 4 }
  evenings(settings, none, daily_grams, monday.through(later(monday, 6)))
}

// Adds one bin at a time.
fn bins_at(complex: Complex, spot: Spot, daily_grams: Int) -> Int {
  settings = complex.settings
  week = week_of(settings, daily_grams)
  var bins: Int = complex.pins.get(spot)?.bins else 1
  while can_grow(complex, spot) and bins < settings.most_bins {
    if week.all(grams => grams <= bins * settings.bin_kilograms * 10 * settings.fill_goal) { break }
    bins += 1
  }

  bins
}

// From the period's first day to the evening before the first usual pickup after its last.
pub fn period_dates(settings: Settings, period: Period) -> List<time.Date> {
  var pickup = later(period.start, period.days)
  while not is_collected(settings, pickup) { pickup = later(pickup, 1) }
  period.start.through(later(pickup, -1))
}

pub fn period_of(settings: Settings, period: Period, site: Site) -> List<Int> {
  evenings(settings, period, site.daily_grams, period_dates(settings, period))
}

// Hands out one spare at a time, to the worst overflow, and in a tie to the earlier site.
pub fn extras_at(complex: Complex, period: Period, sites: [Site], spares: Int) -> List<Int> {
  bin = complex.settings.bin_kilograms * 1000
  var extras = List.filled(sites.size, 0)
  var over =
    sites.map(site => (period_of(complex.settings, period, site).max() else 0) - site.bins * bin)
  for _ in 0..spares {
    takers = List
      .filled_by(sites.size, i => i)
      .filter(
        i => over[i] > 0 and extras[i] < period.most_at_a_site and can_grow(complex, sites[i].spot)
      )
    worst = takers.min_by(i => (-over[i], i)) else break
    extras[worst] += 1
    over[worst] -= bin
  }

  extras
}

pub fn open_dates(settings: Settings, period: Period) -> List<time.Date> {
  period_dates(settings, period)
    .filter(date => not is_collected(settings, date) and not period.marks.has(date))
}

// The first date on which any site overflows, once these pickups are booked.
pub fn first_overflow(
  complex: Complex,
  period: Period,
  sites: [Site],
  pickups: [time.Date],
) -> time.Date? {
  var booked = period, overflowing = List<time.Date>()
  for date in pickups { booked.marks[date] = :extra_pickup }
  extras = extras_at(complex, booked, sites, period.spare_bins)
  dates = period_dates(complex.settings, period)
  for i, site in sites {
    capacity = (site.bins + extras[i]) * complex.settings.bin_kilograms * 1000
    for at, grams in period_of(complex.settings, booked, site) {
      if grams > capacity { overflowing.push(dates[at]) }
    }
  }

  overflowing.min()
}

// Tries every set of open dates, the smallest first, and among those the latest first.
pub fn best_pickups(complex: Complex, period: Period, sites: [Site]) -> List<time.Date>? {
  var sets: List<List<time.Date>> = [[]]
  for date in open_dates(complex.settings, period) { sets += sets.map(dates => dates + [date]) }
  sets.sort_by(dates => (dates.size, dates.map(date => -date.day_number())))
  sets.first_where(dates => first_overflow(complex, period, sites, dates) is none)
}

// Lists the days that overflow as a warning does, or is none if there aren't any.
fn days_over(days: [Text], grams: [Int], capacity: Int) -> Text? {
  var over = List<Text>()
  for i, day in days {
    if grams[i] <= capacity { continue }
    tenths = (grams[i] - capacity + 99) / 100
    amount = "{(tenths / 10).with_commas()}.{tenths % 10} kg".replace(".0 ", " ")
    over.push("{day} (by {amount})")
  }

  last = try over.pop()
  if over.is_empty() { last } else { "{over.join(", ")} and {last}" }
}

const weekdays: List<Text> = [
  "Monday", "Tuesday", "Wednesday", "Thursday", "Friday", "Saturday", "Sunday",
]

pub fn week_warnings(complex: Complex, sites: [Site]) -> List<Text> {
  var warnings = List<Text>()
  for i, site in sites {
    capacity = site.bins * complex.settings.bin_kilograms * 1000
    days = days_over(weekdays, week_of(complex.settings, site.daily_grams), capacity) else continue
    warnings.push("Site {letter(i)} overflows every {days}.")
  }

  warnings
}

pub fn period_warnings(complex: Complex, period: Period, sites: [Site]) -> List<Text> {
  extras = extras_at(complex, period, sites, period.spare_bins)
  dates = period_dates(complex.settings, period).map(date => {
    "{weekdays[date.weekday() - 1][..3]} {time.month_names[date.month - 1][..3]} {date.day}"
  })

  var warnings = List<Text>()
  for i, site in sites {
    capacity = (site.bins + extras[i]) * complex.settings.bin_kilograms * 1000
    days = days_over(dates, period_of(complex.settings, period, site), capacity) else continue
    why = match (can_grow(complex, site.spot), extras[i] < period.most_at_a_site) {
      (false, _) => "It's pinned where it can't have extras."
      (true, false) => "It has as many extras as one site may."
      (true, true) => "The spare bins have run out."
    }

    warnings.push("Site {letter(i)} overflows on {days}. {why}")
  }

  warnings
}

// The one line that names the sites of these warnings, if there are any.
pub fn summary_of(warnings: [Text]) -> List<Text> {
  var letters = warnings.map(warning => "{warning.words().list()[1]}")
  last = letters.pop() else return []
  if letters.is_empty() { return ["Site {last} overflows."] }
  ["Sites {letters.join(", ")} and {last} overflow."]
}

fn about_sites(shown: [Problem]) -> List<Text> {
  shown.map(problem => problem.text).filter(text => text.starts_with("Site"))
}

// Just the sites that the truck can't reach are said to need their bins taken to it.
fn check_wheeling(complex: Complex, sites: [Site], shown: [Problem]) {
  for i, site in sites {
    expect shown.count(problem => {
      problem.text.starts_with("Pinned site {letter(i)} ")
        and problem.text.contains("takes its bins to the truck on each pickup day")
    }) == if is_reached(complex, site.spot) { 0 } else { 1 }
  }
}

// The pins and the kept sites that keep the rules all stay. The only others are for entrances that
// can't walk to any of those, at the nearest spot that suits. Both go by reading order.
fn check_kept_sites(complex: Complex, kept: Set<Spot>, spots: [Spot], shown: [Problem]) {
  staying = complex.pins.keys() + kept.keys().filter(spot => suits(complex, spot))
  expect staying.all(spot => spots.has(spot))
  var others = spots.filter(spot => not staying.has(spot)), reached = copy staying
  for door in complex.entrances.keys().sorted_by(it => (it.y, it.x)) {
    meters = walks_from(complex, door)
    if reached.any(spot => meters.has(spot)) { continue }
    nearest = meters.keys()
        .filter(spot => suits(complex, spot))
        .min_by(spot => (meters[spot], spot.y, spot.x))
      else continue
    at = others.find(nearest) else panic("it has no site")
    reached.push(others.remove(at))
  }

  expect others.is_empty()

  // Each difference from what was kept has one warning, and nothing else has.
  said = shown.map(problem => problem.text)
  expect said.filter_map(
    text => "{(try text.strip_prefix("The kept site at ")).cut_text(" is ").0}"
  )
    == kept.keys()
      .filter(spot => not staying.has(spot))
      .sorted_by(spot => (spot.y, spot.x))
      .map(spot => "column {spot.x}, row {spot.y}")
  expect said.filter_map(text => "{(try text.strip_prefix("New site ")).cut(' ').0}")
    == List.filled_by(spots.size, i => i).filter(i => not staying.has(spots[i])).map(letter)
  expect said.any(text => text.contains("kept") and text.contains("over your limit"))
    == (spots.size > complex.settings.most_sites and spots.any(spot => kept.has(spot)))
}

fn check_plan(complex: Complex) {
  plan = best_plan(complex)
  spots = plan.sites.map(site => site.spot)
  suitable = complex.footpaths.keys().filter(spot => suits(complex, spot))
  expect Set.of(allowed_spots(complex)) == Set.of(suitable)
  expect spots.all(spot => complex.pins.has(spot) or suitable.has(spot))
  expect complex.pins.all((spot, _) => spots.has(spot))

  var households = Map<Spot, Int>(), grams = Map<Spot, Int>()
  for door, entrance in complex.entrances {
    meters = walks_from(complex, door)
    nearest = spots.filter(spot => meters.has(spot)).min_by(spot => (meters[spot], spot.y, spot.x))
    expect plan.trips.get(door)?.site == nearest
    if nearest is some(spot) {
      expect plan.trips[door].meters == meters[spot]
      households.get_or_insert(spot, 0) += entrance.households
      grams.get_or_insert(spot, 0) += entrance.households
        * (entrance.grams else complex.settings.household_grams)
    } else {
      expect not suitable.any(spot => meters.has(spot))
    }
  }

  for site in plan.sites {
    expect site.households == (households.get(site.spot) else 0)
    expect site.daily_grams == (grams.get(site.spot) else 0)
    expect site.bins == bins_at(complex, site.spot, site.daily_grams)
    expected = week_of(complex.settings, site.daily_grams)
    expect site.week.evenings.map(evening => evening.grams) == expected
    expect site.week.overflows().map(evening => evening.grams)
      == expected.filter(waiting => waiting > site.bins * complex.settings.bin_kilograms * 1000)

    // A proposed site is never left without anyone to use it, unless it's kept.
    is_kept = complex.kept_sites?.has(site.spot) == true
    expect complex.pins.has(site.spot) or is_kept or households.has(site.spot)
  }

  shown = problems(complex, plan)
  if complex.kept_sites is some(kept) { check_kept_sites(complex, kept, spots, shown) }
  check_wheeling(complex, plan.sites, shown)
  expect about_sites(shown) == week_warnings(complex, plan.sites)
  expect shown.any(problem => problem.text.starts_with("Some truck road is cut off"))
    == (usable_roads(complex).size < outdoor_roads(complex).size)
}

fn check_period(complex: Complex) {
  period = complex.periods.by_id.get(0) else return
  plan = best_plan(complex)
  outlook = Outlook(complex, period, plan)
  check_wheeling(complex, plan.sites, outlook.problems)
  extras = extras_at(complex, period, plan.sites, period.spare_bins)
  expect outlook.sites.map(site => site.extras) == extras
  warnings = period_warnings(complex, period, plan.sites)
  expect outlook.sites.filter_map(site => copy site.warning) == warnings
  expect about_sites(outlook.problems) == summary_of(warnings)
  for i, site in plan.sites {
    forecast = outlook.sites[i].forecast
    expect forecast.capacity == (site.bins + extras[i]) * complex.settings.bin_kilograms * 1000
    expect forecast.evenings.map(evening => time.Date.from_day_number(evening.day))
      == period_dates(complex.settings, period)
    expect forecast.evenings.map(evening => evening.grams)
      == period_of(complex.settings, period, site)
  }
}

test "a plan agrees with the model" (sketch: Sketch) { check_plan(drawn(sketch)) }

test "a busy drawing's plan agrees with the model" (seed: u32) { check_plan(busy(seed)) }

test "a period agrees with the model" (sketch: Sketch) { check_period(drawn(sketch)) }

test "a busy drawing's period agrees with the model" (seed: u32) { check_period(busy(seed)) }

test "a drawing that's edited after its sites were kept agrees with the model" (seed: u32) {
  complex = edited_since_keeping(seed)
  check_plan(complex)
  check_period(complex)
}

// A file may have been edited by hand.
test "a plan agrees with the model whichever spots are kept" (
  sketch: Sketch,
  places: List<(u8, u8)>,
) {
  kept_sites = Set.of(places.map(((x, y)) => Spot(x % 8, y % 8)))
  check_plan(Complex { ..drawn(sketch), kept_sites })
}

// The truck's mornings and the waste of all the periods are put on one calendar, as they'd happen.
test "periods that are as close as they may be leave each other and the plan alone" (seed: u32) {
  var dice = random.new(seed), complex = busy(seed)
  plan = best_plan(Complex { ..complex, periods: Periods() })
  first = copy complex.periods.by_id[0]
  for _ in 0..2 {
    id = complex.periods.add(Period { ..first, days: dice.between(1, 9) })
      else panic("there's room")
    _ = complex.periods.replace(id, with_any_marks(edit dice, complex.periods.by_id[id]))
  }

  expect best_plan(complex) == plan
  site = plan.sites.first() else return
  settings = complex.settings
  var hundredths = 0, grams = Map<time.Date, Int>()
  for date in later(first.start, -14).through(later(first.start, 70)) {
    var comes = is_collected(settings, date), percent = 100
    if date.weekday() >= 6 { percent += settings.weekend_extra }
    for _, period in complex.periods.by_id {
      if period.start <= date < later(period.start, period.days) { percent += period.extra }
      if period_dates(settings, period).has(date) and period.marks.get(date) is some(mark) {
        comes = mark == :extra_pickup
      }
    }

    hundredths = site.daily_grams * percent + if comes { 0 } else { hundredths }
    grams[date] = (hundredths + 99) / 100
  }

  for _, period in complex.periods.by_id {
    expect Outlook(complex, period, plan).sites[0].forecast.evenings.map(evening => evening.grams)
      == period_dates(settings, period).map(date => grams[date])
  }
}
