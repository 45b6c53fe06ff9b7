import ./complex { Complex }
import ./grid { Spot }
import ./sample { sample }
import ./search { best_plan }

// The sample, with one stray click of road behind block 104.
pub fn with_stray_road() -> Complex {
  var complex = sample()
  (complex.settings.window_clearance, complex.settings.walk_goal) = (10, 60)
  complex.truck_roads.add(Spot(8, 23))
  complex
}

test "a stray click of road doesn't bring a site to it" {
  expect best_plan(with_stray_road()).position_of(Spot(8, 21)) is none
}
