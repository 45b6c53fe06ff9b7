// The example in README.md, step by step.
import test_tabs { css, open_tab }
import ./page_steps { enter, extras, notes, overflows, places, show_periods, six, totals }

with test_tabs

test "README.md's example runs as it's shown, from the first plan to the kimchi season" {
  set_time_limit(120s)
  tab = open_tab("/")
  expect totals(tab) == ["6", "22", "52 m", "80 m"]
  expect notes(tab) == [
    "All 898 households can walk to a site within 90 m, and nothing overflows in an ordinary week.",
  ]
  expect tab.texts(css(".site-card h3 .plain"))[0] == "A 4 bins"
  expect tab.texts(css(".site-card .load"))[0].starts_with("170 households")
  expect tab.texts(css(".site-card:first-child .percent")).last() == "80"

  tab.click("Pin site A")
  expect tab.texts(css(".wired")) == ["4 wired, 0 new"]

  tab.click("Try another layout")
  expect places(tab).filter(place => six.has(place)) == six[..1]
  expect totals(tab) == ["6", "22", "58 m", "90 m"]

  tab.click("Keep these sites")
  show_periods(tab)
  tab.click("Plan the kimchi season")
  expect extras(tab) == [1, 2, 0, 1, 1, 1]
  expect tab.texts(css(".schedule"))
    == ["Put out 6 extra bins on Sat Nov 20, until the pickup on Mon Dec 6."]

  enter(tab, "Spare bins to borrow", "2")
  expect not overflows(tab).is_empty()
  expect notes(tab).last()
    == "With the spares as they are, 2 more pickups would end every overflow, on Sun Nov 21 and Sun Nov 28."
  tab.click("Book 2 pickups")
  expect notes(tab) == ["With the extra bins, nothing overflows."]
}
