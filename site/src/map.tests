import test_tabs { BrowserTab, css, open_tab }
import ./complex { Complex }
import ./example_complexes { street, two_roads, with_cut_off_road }
import ./page_steps {
  click_spot, drag, notes, open_with, path_of, point, save_and_open_elsewhere, site_position,
  totals,
}

with test_tabs

test "a complex that's drawn from nothing gets a site, which a window then pushes away" {
  tab = open_with(Complex {})
  tab.click("Building")
  drag(tab, 10, 5, 20, 9)
  tab.click("Entrance")
  click_spot(tab, 12, 9)
  tab.click("Footpath")
  drag(tab, 12, 10, 25, 11)
  expect totals(tab) == ["0", "0", "–", "–"]
  tab.click("Truck road")
  drag(tab, 10, 12, 30, 12)
  expect totals(tab) == ["1", "1", "5 m", "5 m"] and site_position(tab, "A") == "translate(120 100)"

  // Column 18 is the first that's 12 m from the window at column 15.
  tab.click("Windows")
  drag(tab, 13, 9, 15, 9)
  expect path_of(tab, ".window") == "M130 90h0M140 90h0M150 90h0"
  expect site_position(tab, "A") == "translate(180 100)" and totals(tab)[3] == "35 m"
  expect path_of(tab, ".route") == "M180 100L170 100L160 100L150 100L140 100L130 100L120 100L120 90"

  tab.click("No-bin area")
  drag(tab, 17, 8, 21, 11)
  expect site_position(tab, "A") == "translate(220 100)"
}

test "erasing an entrance's footpath leaves it out, and Undo brings it back" {
  tab = open_with(street())
  tab.click("Erase")
  drag(tab, 38, 10, 42, 11)
  expect notes(tab)[0].starts_with("This plan is incomplete. No footpath leads from East to")
  expect tab.texts(css("#map .stranded text")) == ["10"]
  tab.click("Undo")
  expect tab.count(css("#map .stranded")) == 0 and tab.is_disabled("Undo")
  tab.click("Redo")
  tab.reload()
  expect tab.count(css("#map .stranded")) == 1
}

test "a stroke shows its length, and draws nothing if it's interrupted" {
  tab = open_with(street())
  tab.click("Footpath")
  tab.finger_down(css("#map"), 50.0, 200.0)
  tab.finger_move(css("#map"), 90.0, 240.0)
  expect tab.texts(css(".stroke text")) == ["28 m"]
  tab.cancel_touch()

  tab.finger_down(css("#map"), 50.0, 200.0)
  tab.finger_down(css("#map"), 150.0, 200.0, finger: 2)
  tab.finger_up()
  tab.finger_up(finger: 2)
  expect tab.is_disabled("Undo")
}

test "a stroke that changes nothing says why, and isn't a step to undo" {
  tab = open_with(street())
  tab.click("Building")
  click_spot(tab, 5, 5)
  expect tab.is_visible("Drag across and down to draw a building.")
  tab.click("Pin")
  click_spot(tab, 5, 5)
  expect tab.is_visible("A pin has to be on a footpath, so that people can reach it.")
  tab.click("Truck gate")
  click_spot(tab, 20, 13)
  expect tab.is_visible("A gate has to be on a truck road, where the truck comes in.")
  tab.click("Footpath")
  drag(tab, 12, 10, 20, 10)
  expect tab.is_disabled("Undo")
}

test "drawing lands on the right spot after zooming in" {
  tab = open_with(street())
  tab.click("Zoom in")
  tab.click("Windows")
  click_spot(tab, 33, 22)
  click_spot(tab, 33, 22)
  click_spot(tab, 20, 15)
  expect path_of(tab, ".window") == "M330 220h0M200 150h0"
}

test "two tabs add to the same drawing, and neither can undo the other's work" {
  first = open_with(street())
  second = open_tab("/")
  first.click("Windows")
  second.click("Windows")
  point(first, 1, 1)
  first.pointer_down()
  click_spot(second, 2, 2)
  first.pointer_up()
  expect path_of(second, ".window") == "M20 20h0M10 10h0" and second.is_disabled("Undo")
  first.click("Undo")
  expect path_of(first, ".window") == "M20 20h0" and first.is_disabled("Undo")
}

fn check_both_gates(tab: BrowserTab) {
  expect tab.count(css("#map .gate")) == 2
  expect site_position(tab, "A") == "translate(50 100)"
  expect site_position(tab, "B") == "translate(450 100)"
  expect tab.texts(css("#map .site .count")) == ["2", "2"]
  expect tab.count(css(".note")) == 1 and tab.count(css(".note.success")) == 1
}

test "gates are marked, erased, undone, reloaded and saved like anything else that's drawn" {
  tab = open_with(two_roads())
  tab.click("Truck gate")
  click_spot(tab, 47, 13)
  expect tab.attribute(css("#map .gate"), "transform") == "translate(470 130)"
  click_spot(tab, 0, 13)
  check_both_gates(tab)
  tab.reload()
  check_both_gates(tab)

  tab.click("Erase")
  drag(tab, 47, 12, 48, 14)
  expect tab.count(css("#map .gate")) == 1 and totals(tab)[0] == "1"
  expect site_position(tab, "A") == "translate(100 100)"
  tab.click("Undo")
  check_both_gates(tab)

  check_both_gates(save_and_open_elsewhere(tab))
}

const cut_off_warning = "Some truck road is cut off, so the truck can't use it. It's striped on the map. Join it to the rest with the Truck road tool, or put a Truck gate on each piece where the truck comes in. If it's a stray mark, erase it."

test "road that's cut off is striped and warned of, until it's joined" {
  var complex = with_cut_off_road()
  if each(true, false) { complex.gates.clear() }
  tab = open_with(complex)
  expect path_of(tab, ".cut-off") == "M80 230h0" and tab.is_visible("Road that's cut off")
  expect notes(tab).has(cut_off_warning)
  tab.click("Truck road")
  drag(tab, 9, 24, 19, 24)
  expect path_of(tab, ".cut-off") == "" and not tab.is_visible("Road that's cut off")
  expect not notes(tab).has(cut_off_warning)
}

test "a gate on the shorter road cuts off the longer" {
  tab = open_with(two_roads())
  (west, east) = (path_of(tab, ".road") else "", path_of(tab, ".cut-off") else "")
  expect west.starts_with("M0 130L10 130") and east.starts_with("M430 130L440 130")
  expect notes(tab) == [cut_off_warning, "The walk is over your 90 m goal from East (180 m)."]
  tab.click("Truck gate")
  click_spot(tab, 47, 13)
  expect path_of(tab, ".cut-off") == west and site_position(tab, "A") == "translate(430 100)"
  expect notes(tab) == [cut_off_warning, "The walk is over your 90 m goal from West (195 m)."]
}
