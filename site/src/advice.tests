// These follow the period's advice as the manager would, by the figures in its words.
import time
import ./complex { Bins, Pin, SpareBins }
import ./generated_complexes { busy }
import ./example_complexes { street }
import ./keeping { with_sites_kept }
import ./model { can_grow }
import ./outlook { Outlook }
import ./plan { Plan }
import ./search { best_plan }

// The spares and the limit, from each note that gives a number of spare bins.
fn figures_in(outlook: Outlook) -> List<List<Int>> {
  outlook.problems.filter_map(problem => {
    (before, after) = problem.text.cut_text(" spare bin")
    spares = try (try before.words().list().last()).replace(",", "").to_int()
    limit = (try after).words().list().filter_map(word => word.replace(",", "").to_int()).first()
    if limit is some(most) { [spares, most] } else { [spares] }
  })
}

// Whether a site that can take extras overflows.
fn is_short(complex: Complex, period: Period, plan: Plan) -> Bool {
  sites = Outlook(complex, period, plan).sites
  positions = List.filled_by(sites.size, i => i)
  positions.any(
    i => can_grow(complex, plan.sites[i].spot) and not sites[i].forecast.overflows().is_empty()
  )
}

test "the period's figures end every overflow that extras can, and one less of either doesn't" (
  seed: u32,
) {
  complex = busy(seed)
  period = complex.periods.by_id[0]
  plan = best_plan(complex)
  outlook = Outlook(complex, period, plan)
  figures = figures_in(outlook)
  if not is_short(complex, period, plan) {
    expect figures.is_empty()
    return
  }

  expect figures.map(said => said.size) == [2]
  (spares, limit) = (figures[0][0], figures[0][1])
  can_be_entered = SpareBins.of(spares) is not none and Bins.of(limit) is not none
  expect can_be_entered
    != outlook.problems.any(problem => problem.text.contains("more than this page allows"))
  if not can_be_entered { return }

  advised = Period { ..period, spare_bins: spares, most_at_a_site: limit }
  expect not is_short(complex, advised, plan)
  expect is_short(complex, Period { ..advised, spare_bins: spares - 1 }, plan)
  expect limit == 1 or is_short(complex, Period { ..advised, most_at_a_site: limit - 1 }, plan)
}

// Site A would need two extras for this, and site B one. There are none to borrow.
fn advice_with(complex: Complex) -> Text {
  start = time.Date { year: 2027, month: 11, day: 22 }
  period = Period { start, days: 5, extra: 200, spare_bins: 0 }
  Outlook(complex, period, best_plan(complex)).problems[1].text
}

test "a site that can take no extras is named, and left out of the figures" {
  var complex = street()
  complex.pins[Spot(40, 10)] = Pin { bins: 1, has_room: false }
  expect advice_with(complex)
    == "To end every overflow at the sites that can take extras, it takes 2 spare bins in all, and a limit of 2 for “Most extras at one site”. No extras can go to site B, so spares won't help there."
  complex.settings.most_sites = 2
  complex.pins[Spot(10, 10)] = Pin { bins: 3, has_room: false }
  expect advice_with(complex) == "No extras can go to sites A and B, so spares won't help there."
}

test "figures that are too large to enter are given all the same, with a word about that" {
  var complex = street()
  (complex.settings.bin_kilograms, complex.settings.most_sites) = (10, 1)

  // The one site has five bins, and 600 kg at its worst.
  expect advice_with(complex)
    == "To end every overflow, it takes 55 spare bins in all, and a limit of 55 for “Most extras at one site”. That's more than this page allows, which is 500 spares and a limit of 20. More pickup days, more sites or larger bins may help."
}

test "while the sites are kept, the advice says to turn that off for more of them" {
  var complex = street()
  (complex.settings.bin_kilograms, complex.settings.most_sites) = (10, 1)
  expect advice_with(with_sites_kept(complex, best_plan(complex))).ends_with(
    "a limit of 20. More pickup days or larger bins may help. For more sites, turn off “Keep these sites”."
  )
}
