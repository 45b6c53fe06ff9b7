import ./search { best_plan }

test "the sample has a plan that meets every goal" {
  complex = sample()
  plan = best_plan(complex)
  expect plan.sites.sum(site => site.households) == 898
  expect plan.sites.all(site => site.week.overflows().is_empty())
  expect plan.trips.all((_, trip) => trip.meters <= complex.settings.walk_goal)
}
