import test_tabs { css }
import ./complex { Complex, Entrance }
import ./grid { Spot }
import ./example_complexes { street }
import ./page_steps { enter, open_with, totals }

with test_tabs

test "each entrance is listed once, with its site and its walk" {
  var complex = street()
  complex.entrances[Spot(5, 5)] = Entrance { name: "Annex", households: 7 }
  tab = open_with(complex)
  tab.click("Entrances")
  expect tab.texts(css(".entrances td button")) == ["Annex", "East", "Middle", "West"]
  expect tab.texts(css(".entrances td:nth-child(4)")) == ["None", "B", "A", "A"]
  expect tab.texts(css(".entrances td:nth-child(5) span")) == ["5 m", "35 m", "5 m"]
  expect tab.value("Grams at East") == "2000" and tab.value("Grams at West") == ""
}

test "figures that are entered in the table move the site" {
  tab = open_with(street())
  tab.click("Entrances")
  enter(tab, "Households at Middle", "100")
  enter(tab, "Grams at Middle", "100")

  // Site A moves to Middle, so 50 households walk 35 m and 110 walk 5 m.
  expect totals(tab) == ["2", "3", "14 m", "35 m"]
  tab.click("West")
  expect tab.texts(css(".about")) == ["Walks 35 m to A"]
}

test "an empty table says what to do" {
  tab = open_with(Complex {})
  tab.click("Entrances")
  expect tab.is_visible("Draw an entrance on the map, and it will be listed here.")
}
