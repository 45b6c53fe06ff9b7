import test_tabs { css, open_blank_tab, open_tab }
import ./example_complexes { street }
import ./page_steps {
  click_spot, enter, notes, open_file, open_with, save_and_open_elsewhere, totals,
}

with test_tabs

test "a blank drawing lists what's still to draw, and claims nothing" {
  tab = open_tab("/")
  tab.click("New")
  tab.click("Blank drawing")
  expect totals(tab) == ["0", "0", "–", "–"] and notes(tab).is_empty()
  expect tab.count(css(".next-steps button")) == 4
  tab.click("Place the entrances")
  click_spot(tab, 5, 5)
  expect tab.texts(css(".next-steps strong"))
    == ["Draw the footpaths", "Draw the truck's roads", "Mark the windows"]
}

test "work is only replaced after asking, and Undo brings it back" {
  tab = open_with(street())
  for answer in ["Cancel", "Replace"] {
    expect tab.value("Name of the complex") == "Test street"
    tab.click("New")
    tab.click("Sample complex")
    tab.click(answer)
  }

  expect totals(tab)[0] == "6"
  tab.click("Undo")
  expect totals(tab)[0] == "2"
}

test "a saved file opens in another browser, with its pins" {
  tab = open_with(street())
  enter(tab, "Name of the complex", "Maple Court")
  tab.click("Pin site B")
  other = save_and_open_elsewhere(tab)
  expect tab.downloads()[0].name == "Maple Court.json"
  expect totals(other) == ["2", "4", "15 m", "35 m"] and other.is_visible("Unpin site B")
}

test "a file that isn't a drawing changes nothing" {
  text = each("", "\{}", `{"bin_sites_complex": {"windows": [{"x": 60, "y": 0}]}}`)
  tab = open_tab("/")
  open_file(tab, text.bytes)
  expect tab.is_visible("That isn't a drawing that this page saved.") and tab.is_disabled("Undo")
}

test "a saved drawing that's damaged is reported" {
  tab = open_blank_tab()
  tab.store(:local, "complex", "[1,")
  tab.visit("/")
  expect tab.is_visible("The drawing that this browser kept can't be read, so this is the sample.")
}

test "drawing goes on when the browser's storage is full" {
  tab = open_with(street())
  tab.set_storage_full(true)
  tab.click("Pin site A")
  tab.click("Pin site B")
  expect tab.count(css(".wired")) == 2
  expect tab.is_visible(
    "This browser couldn't keep your changes. Save them to a file before you leave."
  )
}

// The first version saved this, so it has no remembered layout.
const first_file = `{"bin_sites_complex":{"name":"은행마을","buildings":[{"name":"101","area":{"west":1,"north":1,"east":5,"south":3}}],"no_bin_areas":[],"footpaths":[{"x":2,"y":4},{"x":3,"y":4},{"x":4,"y":4}],"truck_roads":[{"x":4,"y":6}],"windows":[{"x":1,"y":3}],"entrances":[[{"x":2,"y":3},{"name":"101-1","households":30}]],"pins":[[{"x":4,"y":4},{"bins":2,"has_room":true}]],"settings":{"household_grams":550,"weekend_extra":20,"pickups":["monday","wednesday","friday"],"window_clearance":12,"truck_reach":15,"bin_kilograms":100,"fill_goal":90,"most_bins":5,"most_sites":8,"walk_goal":90},"season":{"start":"2027-11-20","days":14,"extra":60,"spare_bins":8,"most_at_a_site":2},"passed_over":[]}}`

test "a file from the first version still opens" {
  tab = open_tab("/")
  open_file(tab, first_file.bytes)
  expect tab.value("Name of the complex") == "은행마을"
  expect totals(tab) == ["1", "2", "15 m", "15 m"] and tab.is_visible("Unpin site A")
}

test "a file opens only if seven days lie between its periods" {
  (start, opens) = each(("2027-09-23", false), ("2027-09-24", true))
  text = `{"bin_sites_complex":{"stet_version":2,"name":"Two","periods":{"by_id":[[0,{"start":"2027-09-14","days":3}],[1,{"start":"START"}]]}}}`
  tab = open_tab("/")
  open_file(tab, text.replace("START", start).bytes)
  expect (tab.value("Name of the complex") == "Two") == opens
  expect tab.is_visible("That isn't a drawing that this page saved.") != opens
}
