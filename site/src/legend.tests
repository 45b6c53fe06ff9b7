import test_tabs { css }
import ./grid { Spot, line }
import ./example_complexes { street }
import ./page_steps { open_with, path_of }

with test_tabs

test "the overlay shows the clearance round each window, and the spots that are left" {
  var complex = street()
  complex.truck_roads = Set.of([Spot(12, 13)] + line(Spot(30, 13), Spot(32, 13)))
  complex.truck_roads.extend(line(Spot(12, 14), Spot(30, 14)))
  complex.windows.add(Spot(28, 10))
  tab = open_with(complex)
  expect tab.count(css("#map .allowed")) == 0
  tab.click("Show where sites may go")
  expect path_of(tab, ".allowed") == "M120 100h0M310 100h0M320 100h0"
  expect tab.attribute(css("#map .clearance"), "stroke-width") == "48"
}
