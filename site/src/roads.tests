import ./complex { Pin }
import ./grid { line }
import ./report { problems }
import ./sample { sample }
import ./search { best_plan }

// The sample, with one stray click of road behind block 104.
pub fn with_stray_road() -> Complex {
  var complex = sample()
  (complex.settings.window_clearance, complex.settings.walk_goal) = (10, 60)
  complex.truck_roads.add(Spot(8, 23))
  complex
}

test "a stray click of road doesn't bring a site to it" {
  expect best_plan(with_stray_road()).position_of(Spot(8, 21)) is none
}

test "a pin that only the stray road reaches is beyond the truck's reach, and gets no bins" {
  var complex = with_stray_road()
  complex.pins[Spot(8, 21)] = Pin { bins: 1 }
  plan = best_plan(complex)
  expect plan.sites[plan.position_of(Spot(8, 21)) else panic("a pin stays")].bins == 1
  expect problems(complex, plan)
    .any(problem => problem.text.contains("is beyond the truck's reach"))
}

test "the largest piece counts, corners join, and a tie goes to the first in reading order" {
  (diagonal, flat) = (line(Spot(9, 1), Spot(7, 3)), line(Spot(0, 2), Spot(2, 2)))
  var complex = Complex { truck_roads: Set.of(flat + diagonal) }
  expect truck_stops(complex) == Set.of(diagonal)
  complex.truck_roads.add(Spot(3, 3))
  expect truck_stops(complex) == Set.of(flat + [Spot(3, 3)])
  expect truck_stops(Complex {}).is_empty()
}
