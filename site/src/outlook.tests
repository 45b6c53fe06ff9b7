// These follow the season's advice as the manager would, by the figures in its words.
import ./complex { Bins, SpareBins }
import ./drawings { busy }
import ./model { can_grow }
import ./search { best_plan }

// The spares and the limit, from each note that gives a number of spare bins.
fn figures_in(outlook: Outlook) -> List<List<Int>> {
  outlook.problems.filter_map(problem => {
    (before, after) = problem.text.cut_text(" spare bin")
    spares = try (try before.words().list().last()).replace(",", "").to_int()
    limit = (try after).words().list().filter_map(word => word.replace(",", "").to_int()).first()
    if limit is some(most) { [spares, most] } else { [spares] }
  })
}

// Whether a site that can take extras overflows.
fn is_short(complex: Complex, season: Season, plan: Plan) -> Bool {
  sites = Outlook(complex, season, plan).sites
  positions = List.filled_by(sites.size, i => i)
  positions.any(
    i => can_grow(complex, plan.sites[i].spot) and not sites[i].forecast.overflows().is_empty()
  )
}

test "the season's figures end every overflow that extras can, and one less of either doesn't" (
  seed: u32,
) {
  complex = busy(seed)
  season = complex.season else panic("it has one")
  plan = best_plan(complex)
  outlook = Outlook(complex, season, plan)
  figures = figures_in(outlook)
  if not is_short(complex, season, plan) {
    expect figures.is_empty()
    return
  }

  expect figures.map(said => said.size) == [2]
  (spares, limit) = (figures[0][0], figures[0][1])
  can_be_entered = SpareBins.of(spares) is not none and Bins.of(limit) is not none
  expect can_be_entered
    != outlook.problems.any(problem => problem.text.contains("more than this page allows"))
  if not can_be_entered { return }

  advised = Season { ..season, spare_bins: spares, most_at_a_site: limit }
  expect not is_short(complex, advised, plan)
  expect is_short(complex, Season { ..advised, spare_bins: spares - 1 }, plan)
  expect limit == 1 or is_short(complex, Season { ..advised, most_at_a_site: limit - 1 }, plan)
}
