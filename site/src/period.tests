import ./complex { Pin }
import ./grid { Spot }
import ./example_complexes { in_2027, street, without_truck }
import ./search { best_plan }

fn date(year: Int, month: Int, day: Int) -> time.Date {
  time.Date.of(year, month, day) else panic("no such date")
}

// Three times the usual waste, from a Monday to a Friday.
const busy_week = Period {
  start: time.Date { year: 2027, month: 11, day: 22 },
  days: 5,
  extra: 200,
  most_at_a_site: 3,
}

fn extras_given(complex: Complex, period: Period) -> List<Int> {
  extras_for(complex, period, best_plan(complex).sites)
}

expect coming_season(date(2027, 1, 8)).start == date(2027, 11, 20)
expect coming_season(date(2027, 12, 20)).start == date(2028, 11, 18)

test "the forecast runs on to the first pickup after the period" {
  site = best_plan(street()).sites[0]
  forecast = forecast_with(street(), busy_week, site, 1)
  expect forecast.evenings.map(evening => evening.grams / 1000)
    == [240, 480, 240, 480, 240, 320, 400]
  expect forecast.capacity == 400_000
  expect span_end(street(), busy_week) == date(2027, 11, 29).day_number()
}

test "the weekend's extra is added to the period's, and earlier waste is still in the bins" {
  var complex = street()
  (complex.settings.weekend_extra, complex.settings.pickups) = (50, [:tuesday])
  site = best_plan(street()).sites[0]

  // A weekday brings 80 kg, and Tuesday to Friday are waiting when this starts on a Saturday.
  forecast =
    forecast_with(complex, Period { ..busy_week, start: date(2027, 11, 20), days: 1 }, site, 0)
  expect forecast.evenings.map(evening => evening.grams / 1000) == [600, 720, 800]
}

// Site A's kilograms on each evening. It gets 240 on each of the period's days, and 80 on the
// others.
fn kilograms_in(period: Period) -> List<Int> {
  site = best_plan(street()).sites[0]
  forecast_with(street(), period, site, 0).evenings.map(evening => evening.grams / 1000)
}

test "with no truck the waste stays, from before the period too, and whatever has overflowed" {
  expect kilograms_in(without_truck(busy_week, 11, [22, 24]))
    == [480, 720, 960, 1200, 240, 320, 400]
}

test "an extra pickup empties the bins in the morning, and doesn't shorten the span" {
  var period = copy busy_week
  for day in [23, 24, 27] { period.marks[in_2027(11, day)] = :extra_pickup }
  expect kilograms_in(period) == [240, 240, 240, 480, 240, 80, 160]
}

test "marks outside the span aren't counted, and don't move its end" {
  period = without_truck(Period { ..busy_week, start: in_2027(11, 23), days: 4 }, 11, [22, 29])
  expect kilograms_in(period) == [320, 240, 480, 240, 320, 400]
}

test "waste can wait for seven weeks" {
  var complex = street()
  complex.settings.pickups = [:monday]
  var period = Period { start: in_2027(11, each(22, 23)), days: 42, extra: 0 }
  for day in in_2027(11, 1).through(date(2028, 2, 1)) { period.marks[day] = :no_truck }
  forecast = forecast_with(complex, period, best_plan(street()).sites[0], 0)
  expect forecast.peak().grams == 49 * 80_000
}

test "scarce bins go first where the overflow would be worst" {
  // Site A would be 180 kg over, and site B 20 kg.
  expect extras_given(street(), busy_week) == [2, 1]
  expect extras_given(street(), Period { ..busy_week, spare_bins: 2 }) == [2, 0]
  expect extras_given(street(), Period { ..busy_week, spare_bins: 0 }) == [0, 0]
  expect extras_given(street(), Period { ..busy_week, spare_bins: 2, most_at_a_site: 1 }) == [1, 1]
}

test "the last spare goes to the earlier of two sites that need it equally" {
  var complex = street()
  complex.entrances.retain((_, entrance) => entrance.name != "Middle")
  complex.entrances[Spot(10, 9)].households = 20
  expect extras_given(complex, busy_week) == [1, 1]
  expect extras_given(complex, Period { ..busy_week, spare_bins: 1 }) == [1, 0]
}

test "no extra goes to a pin that has no room, or that's by a window" {
  var complex = street()
  complex.pins[Spot(10, 10)] = Pin { bins: 3, has_room: false }
  complex.pins[Spot(40, 10)] = Pin { bins: 1 }
  complex.windows.add(Spot(41, 9))
  expect extras_given(complex, busy_week) == [0, 0]
}

test "a site only overflows if it can't have another bin, and never has one too many" (
  period: Period,
) {
  sites = best_plan(street()).sites
  given = extras_for(street(), period, sites)
  for i, site in sites {
    if not forecast_with(street(), period, site, given[i]).overflows().is_empty() {
      expect given[i] == period.most_at_a_site or given.sum() == period.spare_bins
    }

    expect given[i] == 0
      or not forecast_with(street(), period, site, given[i] - 1).overflows().is_empty()
  }
}
