import test_tabs { css }
import ./complex { Building, Complex }
import ./grid { Area, Spot }
import ./example_complexes { street }
import ./page_steps { open_with, path_of, point }

with test_tabs

test "each site shows its bins, and its entrances and their walks have its color" {
  tab = open_with(street())
  expect tab.texts(css("#map .site .count")) == ["3", "1"]
  expect tab.texts(css(`#map .site[data-color="1"] .letter`)) == ["B"]
  expect tab.texts(css(`#map .entrance[data-color="0"] text`)) == ["50", "30"]
  expect tab.texts(css(`#map .entrance[data-color="1"] text`)) == ["10"]
  expect path_of(tab, `.route[data-color="1"]`) == "M400 100L400 90"
  expect tab.attribute(css(".site-card:first-child .chart li:last-child"), "aria-label")
    == "Sunday: 240 kg, 80% full"
}

test "each layer of the grounds is drawn where it was put" {
  tab = open_with(Complex {
    footpaths: Set.of([Spot(1, 1), Spot(2, 2)]),
    truck_roads: Set.of([Spot(5, 1), Spot(6, 1)]),
    buildings: [Building { name: "101", area: Area.between(Spot(10, 20), Spot(14, 23)) }],
  })

  expect path_of(tab, ".footpath") == "M10 10L20 20" and path_of(tab, ".road") == "M50 10L60 10"
  roof = ["x", "y", "width", "height"].map(name => tab.attribute(css("#map .roof"), name) else "")
  expect roof == ["99", "199", "42", "32"]
}

test "a box shows its size while it's dragged" {
  tab = open_with(street())
  tab.click("Building")
  point(tab, 20, 25)
  tab.pointer_down()
  point(tab, 8, 22)
  expect tab.texts(css(".stroke text")) == ["60 × 15 m"]
}
