// Clicks on the edge of a marker, which is wider than its spot.
import test_tabs { BrowserTab, css, open_tab }
import ./complex { Complex }
import ./steps { click_spot, drag, drawn, notices, open_kept, open_with, places, six, totals }

with test_tabs

// These are the map's own units, of which there are ten from one spot to the next.
fn click_at(tab: BrowserTab, x: F64, y: F64) {
  tab.point_at(css("#map"), x, y)
  tab.pointer_down()
  tab.pointer_up()
}

fn pinned_place(tab: BrowserTab) -> Text? {
  tab.attribute(css("#map .site:has(.plug)"), "transform")
}

test "erasing at the end of an entrance's marker takes the entrance, and no window" {
  tab = open_tab("/")
  windows = drawn(tab, ".window")
  tab.click("Erase")
  click_at(tab, 47.0, 60.0)
  expect tab.count(css("#map .entrance")) == 23
  expect tab.count(css(`#map .entrance[transform="translate(40 60)"]`)) == 0
  expect drawn(tab, ".window") == windows and tab.count(css("#map .building")) == 8
}

test "nor does it take the building" {
  tab = open_with(Complex {})
  tab.click("Building")
  drag(tab, 2, 2, 14, 6)
  tab.click("Entrance")
  click_spot(tab, 4, 6)
  tab.click("Erase")
  click_at(tab, 47.0, 60.0)
  expect tab.count(css("#map .entrance")) == 0 and tab.count(css("#map .building")) == 1
}

test "pinning the side of a kept site's marker pins that site" {
  tab = open_kept()
  tab.click("Pin")
  click_spot(tab, 43, 8)
  expect pinned_place(tab) == "translate(440 80)" and places(tab) == six and totals(tab)[1] == "22"
}

test "the same click pins its own spot if the site is only proposed" {
  tab = open_tab("/")
  tab.click("Pin")
  click_spot(tab, 43, 8)
  expect pinned_place(tab) == "translate(430 80)"
}

test "a left-out site that has no footpath can't be pinned, and nor is the spot beside it" {
  tab = open_kept()
  tab.click("Erase")
  click_spot(tab, 17, 21)
  saved = tab.stored(:local, "complex")
  tab.click("Pin")
  click_spot(tab, 17, 21)
  expect notices(tab) == ["A pin has to be on a footpath, so that people can reach it."]
  expect tab.count(css("#map .plug")) == 0 and tab.stored(:local, "complex") == saved
  tab.click("Footpath")
  click_spot(tab, 17, 21)
  expect places(tab) == six
}
