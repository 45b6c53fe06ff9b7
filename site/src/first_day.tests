// Typing and picking a period's first day, with a real browser's keys and pop-up calendar.
import clock { FakeClock }
import test_tabs { BrowserTab, css, wait }
import ./helpers { in_2027, sample_with }
import ./steps { notices, open_periods, show_periods }

with test_tabs, Clock = FakeClock { ms: (in_2027(1, 9).start_of_day() + 9h).ms() }

// The kimchi season starts on Nov 20, and a new period on Jan 9. The focus is on its month.
fn open_new_period() -> BrowserTab {
  tab = open_periods(sample_with([]))
  tab.click("Plan the kimchi season")
  tab.click("Add a period")
  _ = tab.bounding_box("First day")  // This moves the test to Chromium.
  tab.press("tab")
  tab
}

fn type_keys(tab: BrowserTab, digits: Str) {
  for digit in digits.chars { tab.press("{digit}") }
}

fn listed_day(tab: BrowserTab) -> List<Text> {
  tab.texts(css(".periods [aria-current=true] small"))
}

test "a first day that's refused after a pause leaves the period where it was" {
  (month, rest) = each(("11", "182027"), ("02", "302027"))
  tab = open_new_period()
  type_keys(tab, month)
  wait(1s)
  type_keys(tab, rest)
  tab.press("enter")
  expect notices(tab).size == 1 and notices(tab)[0].starts_with("First day: ")
  expect tab.value("First day") == "2027-01-09" and listed_day(tab) == ["Sat Jan 9, 2027"]
  tab.reload()
  show_periods(tab)
  expect tab.value("First day") == "2027-01-09"
}

test "a first day that's typed with a pause is one step to undo" {
  tab = open_new_period()
  type_keys(tab, "10")
  wait(1s)
  type_keys(tab, "182027")
  tab.press("enter")
  expect listed_day(tab) == ["Mon Oct 18, 2027"]
  tab.click("Undo")
  expect tab.value("First day") == "2027-01-09" and listed_day(tab) == ["Sat Jan 9, 2027"]
}
