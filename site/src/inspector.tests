import test_tabs { css, open_tab, wait }
import ./example_complexes { street }
import ./page_steps { click_spot, drag, enter, notes, open_with, totals }

with test_tabs

test "an entrance that's clicked can be renamed, given new figures and removed" {
  tab = open_with(street())
  click_spot(tab, 16, 9)
  expect tab.texts(css(".about")) == ["Walks 35 m to A"] and tab.count(css(".route.faded")) == 2
  enter(tab, "Entrance name", " Side door ")
  enter(tab, "Entrance name", " ")
  expect tab.value("Entrance name") == "Side door"
  enter(tab, "Households", "20")
  enter(tab, "Grams each a day", "1500")
  expect tab.texts(css(".load"))[0] == "70 households, 80 kg a weekday"
  enter(tab, "Grams each a day", "")
  expect tab.texts(css(".load"))[0] == "70 households, 70 kg a weekday"
  tab.click("Remove")
  expect tab.count(css(".inspector")) == 0 and tab.texts(css("#map .entrance text")) == ["50", "10"]
}

test "a figure that's typed and then left for the map goes to the right entrance" {
  tab = open_with(street())
  click_spot(tab, 16, 9)
  tab.type("Households", "21")
  click_spot(tab, 40, 9)
  tab.type("Households", "11")
  tab.finger_down(css("#map"), 100.0, 90.0)
  tab.finger_up()
  expect tab.texts(css("#map .entrance text")) == ["50", "21", "11"]
  expect tab.value("Entrance name") == "West"
}

test "a new entrance is selected, until it's undone" {
  tab = open_with(street())
  tab.click("Entrance")
  click_spot(tab, 30, 5)
  expect tab.texts(css(".about")) == ["Can't walk to any site"]
  tab.click("Undo")
  expect tab.count(css(".inspector")) == 0
}

test "a new entrance is named after its building, and has as many households as the last one" {
  tab = open_tab("/")
  tab.click("Entrance")
  click_spot(tab, 3, 19)
  expect tab.value("Entrance name") == "104-4" and tab.value("Households") == "24"
  expect tab.texts(css(".about")) == ["Walks 80 m to C"]
  expect tab.texts(css(".site-card .load"))[2] == "126 households, 69.3 kg a weekday"
  expect tab.texts(css(".site-card h3 .plain"))[2] == "C 3 bins"
  expect notes(tab) == [
    "All 922 households can walk to a site within 90 m, and nothing overflows in an ordinary week.",
  ]
}

test "a site says whom it serves, and a building can be renamed" {
  tab = open_tab("/")
  click_spot(tab, 15, 8)
  expect tab.texts(css(".about"))
    == ["Site A serves 101-1, 101-2, 101-3 and 102-1. The nearest window is 14 m away."]
  click_spot(tab, 8, 3)
  enter(tab, "Building name", "Pine")
  expect tab.texts(css("#map .building text"))[..2] == ["Pine", "102"]
  tab.click("Remove")
  expect tab.count(css("#map .building")) == 7
}

test "dragging with the Select tool pans, and draws nothing" {
  tab = open_with(street())
  tab.click("Zoom in")
  wait(1s)
  before = tab.bounding_box(css("#map")).x
  drag(tab, 30, 20, 33, 20)
  expect tab.bounding_box(css("#map")).x > before + 20.0
  expect tab.is_disabled("Undo") and totals(tab)[0] == "2"
}
