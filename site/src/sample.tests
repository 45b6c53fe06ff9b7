import ./search { best_plan }

test "the sample has a plan that meets every goal" {
  complex = sample()
  plan = best_plan(complex)
  expect plan.sites.sum(site => site.households) == 898
  expect plan.sites.map(site => (Int(site.spot.x), Int(site.spot.y)))
    == [(15, 8), (44, 8), (17, 21), (44, 21), (15, 34), (44, 34)]
  expect plan.sites.all(site => site.week.overflows().is_empty())
  expect plan.trips.all((_, trip) => trip.meters <= complex.settings.walk_goal)
}
