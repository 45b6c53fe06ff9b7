import ./complex { Pin }
import ./generated_complexes { busy }
import ./grid { line }
import ./example_complexes { two_roads, with_cut_off_road }
import ./report { problems }
import ./search { best_plan }

test "a spot of cut-off road doesn't bring a site to it, with the sample's gate or without" {
  var complex = with_cut_off_road()
  if each(true, false) { complex.gates.clear() }
  expect best_plan(complex).position_of(Spot(8, 21)) is none
}

test "a pin that only cut-off road reaches is beyond the truck's reach, and gets no bins" {
  var complex = with_cut_off_road()
  complex.pins[Spot(8, 21)] = Pin { bins: 1 }
  plan = best_plan(complex)
  expect plan.sites[plan.position_of(Spot(8, 21)) else panic("a pin stays")].bins == 1
  expect problems(complex, plan)
    .any(problem => problem.text.contains("is beyond the truck's reach"))
}

test "the largest piece counts, corners join, and a tie goes to the first in reading order" {
  (diagonal, flat) = (line(Spot(9, 1), Spot(7, 3)), line(Spot(0, 2), Spot(2, 2)))
  var complex = Complex { truck_roads: Set.of(flat + diagonal) }
  expect truck_stops(complex) == Set.of(diagonal)
  complex.truck_roads.add(Spot(3, 3))
  expect truck_stops(complex) == Set.of(flat + [Spot(3, 3)])
  expect truck_stops(Complex {}).is_empty()
}

// The sites' columns, and West's and East's walks.
fn sites_and_walks(gates: [Spot]) -> (List<Int>, List<Int>) {
  plan = best_plan(Complex { ..two_roads(), gates: Set.of(gates) })
  expect plan.sites.all(site => site.spot.y == 10)
  (plan.sites.map(site => Int(site.spot.x)), plan.trips.values().map(trip => trip.meters))
}

test "once there's a gate, just the pieces with one count" {
  expect sites_and_walks([]) == ([10], [30, 180])
  expect sites_and_walks([Spot(47, 13)]) == ([43], [195, 15])
  expect sites_and_walks([Spot(0, 13), Spot(47, 13)]) == ([5, 45], [5, 5])

  // A gate that's off the road lets no truck in, even if it touches one.
  expect sites_and_walks([Spot(48, 13)]) == sites_and_walks([])
}

test "erasing the road and the gates under the buildings changes no plan or warning" (seed: u32) {
  complex = busy(seed)
  var erased = copy complex
  for building in complex.buildings {
    erased.truck_roads.retain(spot => not building.area.has(spot))
    erased.gates.retain(spot => not building.area.has(spot))
  }

  plan = best_plan(complex)
  expect plan == best_plan(erased) and problems(complex, plan) == problems(erased, plan)
}
