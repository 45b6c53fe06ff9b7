import json
import test_tabs { BrowserTab, css }
import ./example_complexes { chuseok, in_2027, kimchi_season, sample_with, without_truck }
import ./page_steps {
  choose_period, enter, mark_date, marks, notes, open_periods, overflows, show_periods,
}

with test_tabs

fn menu_items(tab: BrowserTab) -> List<Text> { tab.texts(css("[role=menu] button")) }

test "the calendar has the span's dates, and offers an extra pickup only where there's no usual one" {
  tab = open_periods(sample_with([Period { ..chuseok(), start: in_2027(9, 29) }]))
  expect tab.texts(css(".span b")) == ["Sep 29", "30", "Oct 1", "2", "3"]
  expect tab.texts(css(".span small")).filter(text => text != "") == ["Pickup", "Pickup"]
  tab.click("Wed Sep 29: Pickup")
  expect menu_items(tab) == ["No truck"]
  tab.press("escape")
  tab.click("Thu Sep 30: No usual pickup")
  expect menu_items(tab) == ["No truck", "Extra pickup"]
}

test "a date has one mark at most, which is saved, undone and cleared" {
  tab = open_periods(sample_with([chuseok(), kimchi_season(60)]))
  mark_date(tab, 9, 16, "No truck")
  mark_date(tab, 9, 14, "No truck")
  expect marks(tab) == ["No truck: Tue Sep 14 and Thu Sep 16."]
  mark_date(tab, 9, 16, "Extra pickup")
  expect marks(tab) == ["No truck: Tue Sep 14.", "Extra pickup: Thu Sep 16."]
  choose_period(tab, "Kimchi season")
  expect marks(tab).is_empty()
  choose_period(tab, "Chuseok")
  tab.click("Undo")
  expect marks(tab) == ["No truck: Tue Sep 14 and Thu Sep 16."]
  mark_date(tab, 9, 14, "Clear the mark")
  tab.reload()
  show_periods(tab)
  expect marks(tab) == ["No truck: Thu Sep 16."]
}

test "dates can be marked with the keys alone" {
  tab = open_periods(sample_with([kimchi_season(60)]))
  tab.focus("Most extras at one site")
  for key in ["tab", "down", "right", "enter", "down", "enter"] { tab.press(key) }
  expect tab.is_focused("Sun Nov 28: Extra pickup")
  for key in ["end", "right", "up", "up", "space", "enter"] { tab.press(key) }
  expect marks(tab) == ["No truck: Sun Nov 21.", "Extra pickup: Sun Nov 28."]
  for key in ["enter", "end", "enter", "tab"] { tab.press(key) }
  expect marks(tab) == ["Extra pickup: Sun Nov 28."] and tab.count(css(".span :focus")) == 0
}

test "marks that a move leaves outside the span aren't counted until it returns" {
  tab = open_periods(sample_with([without_truck(chuseok(), 9, [14, 15, 16])]))
  before = overflows(tab)
  enter(tab, "First day", "2027-09-21")
  expect marks(tab) == ["Tue Sep 14", "Wed Sep 15", "Thu Sep 16"].map(date => {
    "Not counted: “No truck” on {date}, 2027 is outside these dates. Clear"
  })

  expect notes(tab) == ["Nothing overflows, even without extra bins."]
  enter(tab, "First day", "2027-09-14")
  expect overflows(tab) == before and before.size == 6
  enter(tab, "First day", "2027-09-21")
  tab.click("Clear Wed Sep 15, 2027")
  enter(tab, "First day", "2027-09-14")
  expect marks(tab) == ["No truck: Tue Sep 14 and Thu Sep 16."] and overflows(tab).is_empty()
}

test "an extra pickup on what has become a usual day adds nothing, and can be cleared" {
  tab = open_periods(sample_with([chuseok()]))
  mark_date(tab, 9, 14, "Extra pickup")
  tab.click("Settings")
  tab.click("Tuesday")
  show_periods(tab)
  expect marks(tab) == ["Extra pickup: Tue Sep 14 (now a usual day, so it adds nothing)."]
  percents = tab.texts(css(".percent"))
  mark_date(tab, 9, 14, "Clear the mark")
  expect marks(tab).is_empty() and tab.texts(css(".percent")) == percents
}

test "a printout lists the marks" {
  tab = open_periods(sample_with([without_truck(chuseok(), 9, [15, 20])]))
  mark_date(tab, 9, 16, "Extra pickup")
  tab.set_printing(true)
  expect marks(tab) == [
    "No truck: Wed Sep 15.",
    "Extra pickup: Thu Sep 16.",
    "Not counted: “No truck” on Mon Sep 20, 2027 is outside these dates.",
  ]
}

test "typing in a date's menu doesn't change the tool" {
  tab = open_periods(sample_with([chuseok()]))
  tab.click("Tue Sep 14: No usual pickup")
  for key in ["e", "enter"] { tab.press(key) }
  expect marks(tab) == ["Extra pickup: Tue Sep 14."]
  expect tab.texts(css(".tools [aria-pressed=true]")) == ["Select"]
}

test "a date's menu closes when another tab moves its period away" {
  tab = open_periods(sample_with([chuseok()]))
  tab.click("Tue Sep 14: No usual pickup")
  tab.store(:local, "complex", json.encode(sample_with([
    Period { ..chuseok(), start: in_2027(9, 21) },
  ])))
  expect menu_items(tab).is_empty()
}

test "a long name and the longest calendar fit a phone" {
  period = Period { ..chuseok(), name: "추석".repeat(40), days: 42, extra: 500 }
  tab = open_periods(sample_with([without_truck(period, 9, [1, 15])]))
  tab.resize(360, 740)
  expect not tab.overflows_horizontally(css("html"))
    and not tab.overflows_horizontally(css(".panel"))
}

test "clicking and typing at random among periods never breaks the page" {
  set_time_limit(120s)
  open_periods(sample_with([without_truck(chuseok(), 9, [1, 15]), kimchi_season(100)]))
    .run_random_steps(40)
}
