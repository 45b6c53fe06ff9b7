// The order in which things were drawn never matters.
import json
import test_tabs { BrowserTab, css, open_tab }
import ./complex { Complex, Settings }
import ./sample { sample }
import ./steps { click_spot, enter, open_with, places, totals }

// The sample, with figures for which the search has a hard time.
fn heavy_sample() -> Complex {
  Complex { ..sample(), settings: Settings { household_grams: 1050, window_clearance: 10 } }
}

fn shown(tab: BrowserTab) -> List<Text> {
  places(tab) + tab.texts(css(".totals, .verdict, .site-card"))
}

fn open_file(tab: BrowserTab, body: [u8]) {
  tab.add_file("drawing.json", "application/json", body)
  tab.type(css("[type=file]"), "drawing.json")
  if tab.is_visible("Replace") { tab.click("Replace") }
}

test "an entrance that's erased and put back leaves the plan as it was saved" with test_tabs {
  tab = open_with(heavy_sample())
  saved = shown(tab)
  expect totals(tab)[..2] == ["8", "37"] and totals(tab)[3] == "180 m"
  expect tab.count(css("#map .overflowing")) == 0
  tab.click("Save")

  tab.click("Erase")
  click_spot(tab, 4, 6)
  expect tab.count(css("#map .entrance")) == 23
  tab.click("Entrance")
  click_spot(tab, 4, 6)
  enter(tab, "Households", "40")
  expect shown(tab) == saved
  open_file(tab, tab.downloads()[0].body)
  expect shown(tab) == saved
  tab.reload()
  expect shown(tab) == saved
}

test "a file that lists its entrances in reverse opens with the same plan" with test_tabs {
  var reversed = heavy_sample()
  doors = reversed.entrances.keys().reversed()
  reversed.entrances = Map.of(doors, door => (door, sample().entrances[door]))
  tab = open_tab("/")
  open_file(tab, "\{\"bin_sites_complex\":{json.encode(reversed)}}".bytes)
  expect shown(tab) == shown(open_with(heavy_sample()))
}
