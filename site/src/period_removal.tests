// Removing a period, and what a double-click may take.
import test_tabs { BrowserTab, css, open_tab }
import ./example_complexes { chuseok, kimchi_season, sample_with, without_truck }
import ./page_steps {
  choose_period, click_spot, enter, marks, notices, open_periods, open_with, show_periods,
}

with test_tabs

fn names(tab: BrowserTab) -> List<Text> { tab.texts(css(".periods strong")) }

// The kimchi season has two spares and two booked pickups, and a new period is showing.
fn open_two() -> BrowserTab {
  tab = open_periods(sample_with([]))
  tab.click("Plan the kimchi season")
  enter(tab, "Spare bins to borrow", "2")
  tab.click("Book 2 pickups")
  tab.click("Add a period")
  tab
}

fn check_season(tab: BrowserTab) {
  choose_period(tab, "Kimchi season")
  expect tab.value("First day") == "2027-11-20" and tab.value("Spare bins to borrow") == "2"
  expect marks(tab) == ["Extra pickup: Sun Nov 21 and Sun Nov 28."]
}

test "a double-click on “Remove this period” leaves the kimchi season" {
  tab = open_two()
  tab.resize(1280, 800)
  _ = tab.bounding_box("Remove this period")  // It takes a real browser's layout.
  tab.double_click("Remove this period")
  tab.press("escape")
  expect names(tab) == ["New period", "Kimchi season"]
  check_season(tab)
}

test "a period is removed only after asking, and one Undo brings it back" {
  tab = open_two()
  saved = tab.stored(:local, "complex")
  tab.click("Remove this period")
  expect tab.has_text(css("dialog"), "Remove “New period”?")
  if each(true, false) { tab.click("Cancel") } else { tab.press("escape") }
  expect tab.stored(:local, "complex") == saved and tab.value("Name") == "New period"

  tab.click("Remove this period")
  tab.click("Remove")
  expect names(tab) == ["Kimchi season"]
  check_season(tab)
  tab.click("Undo")
  expect names(tab) == ["New period", "Kimchi season"]
}

test "a yes doesn't remove a period that another tab has put in that one's place" {
  tab = open_periods(sample_with([chuseok()]))
  tab.click("Remove this period")
  other = open_tab("/")
  show_periods(other)
  for button in ["Remove this period", "Remove", "Plan the kimchi season"] { other.click(button) }
  tab.click("Remove")
  expect names(tab) == ["Kimchi season"]
  expect notices(tab) == ["“Chuseok” was changed in another tab, so nothing was removed."]
}

// Three periods, with marks to clear in the first, and a building that's selected.
fn open_crowded(browser: Str) -> BrowserTab {
  first = without_truck(chuseok(), 8, [2, 3, 4])
  tab = open_with(sample_with([first, kimchi_season(60), kimchi_season(100)]), browser: browser)
  show_periods(tab)
  click_spot(tab, 8, 4)
  tab
}

test "a double-click never takes away more than a click does" {
  set_time_limit(120s)
  button = each("Remove this period", "Clear Mon Aug 2, 2027", "Remove")
  (width, height) = each((1280, 800), (390, 800))
  (once, twice) = (open_crowded("once"), open_crowded("twice"))
  for tab in [once, twice] { tab.resize(width, height) }
  once.click(button)
  twice.double_click(button)
  expect twice.stored(:local, "complex") == once.stored(:local, "complex")
}
