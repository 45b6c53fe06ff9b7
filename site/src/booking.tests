import ./generated_complexes { Sketch, bookable, drawn }
import ./example_complexes { in_2027, street, without_truck }
import ./model { best_pickups, first_overflow, open_dates }
import ./outlook { Outlook }
import ./search { best_plan }

fn as_dates(days: [Day]) -> List<time.Date> { days.map(day => time.Date.from_day_number(day)) }

fn suggested(complex: Complex, period: Period) -> List<time.Date>? {
  as_dates(try fewest_pickups(complex, period, best_plan(complex).sites))
}

test "the suggestion is the best of all the sets of pickups, and is none only if none works" (
  seed: u32,
) {
  set_time_limit(120s)
  complex = bookable(seed)
  period = complex.periods.by_id[0]
  plan = best_plan(complex)
  best = best_pickups(complex, period, plan.sites)
  expect suggested(complex, period) == best
  outlook = Outlook(complex, period, plan)
  expect as_dates(outlook.pickups) == (best else [])
  expect outlook.problems.any(problem => problem.text.contains("Pickups can't")) == (best is none)
}

test "the first overflow with every pickup booked agrees with the model" (seed: u32) {
  complex = bookable(seed)
  (period, sites) = (complex.periods.by_id[0], best_plan(complex).sites)
  expect first_overflow_despite_pickups(complex, period, sites)
      .map(day => time.Date.from_day_number(day))
    == first_overflow(complex, period, sites, open_dates(complex.settings, period))
}

test "with any figures, the suggestion works, and needs each of its dates" (sketch: Sketch) {
  set_time_limit(120s)
  (complex, period) = (drawn(sketch), sketch.period else return)
  sites = best_plan(complex).sites
  open = open_dates(complex.settings, period)
  dates = suggested(complex, period)
  expect (dates is none) == (first_overflow(complex, period, sites, open) is not none)
  if dates is some(pickups) {
    expect pickups.all(date => open.has(date))
    expect first_overflow(complex, period, sites, pickups) is none
    for left_out in pickups {
      expect first_overflow(complex, period, sites, pickups.filter(date => date != left_out))
        is not none
    }
  }
}

test "the drawings that are tried need none, one and several pickups, or can't be helped" {
  counts = List.filled_by(100, seed => {
    complex = bookable(u32(seed))
    suggested(complex, complex.periods.by_id[0])?.size else -1
  })

  expect [-1, 0, 1, 2, 3].all(count => counts.has(count))
}

test "booking never overwrites a mark" {
  period = without_truck(Period { start: in_2027(11, 22) }, 11, [23])
  booked = with_pickups(period, [23, 25].map(day => Day(in_2027(11, day).day_number())))
  expect booked.marks.values() == [:no_truck, :extra_pickup]
}

test "a site that's exactly full needs no pickup, and one that's any fuller does" {
  // Site A holds 300 kg. Saturday and Sunday add 80 kg each to Friday's.
  (extra, dates) = each((75, 0), (76, 1))
  period = Period { start: in_2027(11, 26), days: 1, extra, spare_bins: 0 }
  expect suggested(street(), period)?.size == dates
}
