import test_tabs { css, open_tab }
import ./grid { Spot }
import ./example_complexes { street }
import ./page_steps { enter, notes, notices, open_with, site_position, totals }

with test_tabs

test "the limits on walks, sites and bins each change the plan" {
  tab = open_with(street())
  tab.click("Settings")
  expect totals(tab) == ["2", "4", "15 m", "35 m"]
  enter(tab, "Longest walk to aim for", "5")
  expect totals(tab) == ["3", "4", "5 m", "5 m"]
  enter(tab, "Longest walk to aim for", "200")
  enter(tab, "Add a bin when a site fills past", "50")
  expect totals(tab)[..2] == ["1", "5"]
  enter(tab, "Most sites", "1")
  enter(tab, "Most bins at one site", "2")
  expect totals(tab)[..2] == ["1", "2"] and tab.texts(css("[role=tab] .badge")) == ["1"]
  tab.click(css("[role=tab]", showing: "Plan"))
  expect notes(tab) == ["Site A overflows every Sunday (by 100 kg)."]
  expect tab.texts(css(".chart .over .tick")) == ["Sun"]
    and tab.count(css("#map .overflowing")) == 1
  expect tab.texts(css(".chart .tight .tick")) == ["Tue", "Thu", "Sat"]

  // The tallest bar is 150% full, so the line for a full site is two thirds of the way up.
  expect tab.attribute(css(".chart .over .bar"), "style") == "height: 100%;"
  expect tab.attribute(css(".chart .over .room"), "style") == "height: 66%;"
}

test "the waste, the bin's size and the pickup days change the chart" {
  tab = open_with(street())
  tab.click("Settings")
  enter(tab, "Daily waste of a household", "500")
  enter(tab, "Extra at weekends", "50")
  enter(tab, "One bin holds", "200")
  tab.click("Friday")
  tab.click("Saturday")
  tab.click("Plan")

  // Site A's 80 households throw away 40 kg on a weekday, and 60 kg at a weekend.
  expect tab.texts(css(".site-card:first-child .percent"))
    == ["20", "40", "20", "40", "60", "30", "60"]
}

test "the clearance and the reach move a site, or leave nowhere for one" {
  var complex = street()
  complex.windows.add(Spot(10, 8))
  tab = open_with(complex)
  tab.click("Settings")
  enter(tab, "Distance from any window, at least", "20")
  expect site_position(tab, "A") == "translate(140 100)"
  enter(tab, "Distance from a truck road, at most", "9")
  expect totals(tab)[0] == "0"
}

test "a bad number is refused, and the last pickup day can't be turned off" {
  tab = open_with(street())
  tab.click("Settings")
  for text in ["0", "", "ten", "2001"] { enter(tab, "One bin holds", text) }
  tab.click("Monday")
  expect tab.value("One bin holds") == "100"
  for day in ["Wednesday", "Friday"] { tab.click(day) }
  expect tab.is_visible("The truck has to come at least once a week.")
  expect tab.texts(css(".days [aria-pressed=true]")) == ["Fri"]
}

test "a bad entry for Most sites gets a notice with its name and range, and changes nothing" {
  tab = open_tab("/")
  tab.click("Settings")
  enter(tab, "Most sites", each("0", "27", "ten", ""))
  expect notices(tab) == ["Most sites: Enter a whole number from 1 to 26."]
  expect totals(tab) == ["6", "22", "52 m", "80 m"] and tab.is_disabled("Undo")
  expect tab.value("Most sites") == "8"
}
