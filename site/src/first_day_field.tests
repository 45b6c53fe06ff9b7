// Typing and picking a period's first day, with a real browser's keys and pop-up calendar.
import clock { FakeClock }
import json
import random { Rng }
import test_tabs { BrowserTab, becomes_true, css, wait }
import ./complex { Period }
import ./example_complexes { chuseok, in_2027, kimchi_season, sample_with, street }
import ./page_steps { choose_period, enter, notices, open_periods, show_periods }
import ./words { date_and_year }

with test_tabs, Clock = FakeClock { ms: (in_2027(1, 9).start_of_day() + 9h).ms() }

// The kimchi season starts on Nov 20, and a new period on Jan 9. The focus is on its month.
fn open_new_period() -> BrowserTab {
  tab = open_periods(sample_with([]))
  tab.click("Plan the kimchi season")
  tab.click("Add a period")
  _ = tab.bounding_box("First day")  // This moves the test to Chromium.
  tab.press("tab")
  tab
}

fn type_keys(tab: BrowserTab, digits: Str) {
  for digit in digits.chars { tab.press("{digit}") }
}

fn listed_day(tab: BrowserTab) -> List<Text> {
  tab.texts(css(".periods [aria-current=true] small"))
}

test "a first day that's refused after a pause leaves the period where it was" {
  (month, rest) = each(("11", "182027"), ("02", "302027"))
  tab = open_new_period()
  type_keys(tab, month)
  wait(1s)
  type_keys(tab, rest)
  tab.press("enter")
  expect notices(tab).size == 1 and notices(tab)[0].starts_with("First day: ")
  expect tab.value("First day") == "2027-01-09" and listed_day(tab) == ["Sat Jan 9, 2027"]
  tab.reload()
  show_periods(tab)
  expect tab.value("First day") == "2027-01-09"
}

test "a first day that's typed with a pause is one step to undo" {
  tab = open_new_period()
  type_keys(tab, "10")
  wait(1s)
  type_keys(tab, "182027")
  tab.press("enter")
  expect listed_day(tab) == ["Mon Oct 18, 2027"]
  tab.click("Undo")
  expect tab.value("First day") == "2027-01-09" and listed_day(tab) == ["Sat Jan 9, 2027"]
}

test "a half-typed first day isn't kept by a reload, or by a pick that's refused" {
  tab = open_new_period()
  type_keys(tab, "11")
  wait(1s)
  if each(true, false) {
    tab.reload()
    show_periods(tab)
  } else {
    for key in ["space", "down", "enter"] { tab.press(key) }
    expect becomes_true(1s, () => notices(tab).size == 1)
  }

  expect listed_day(tab) == ["Sat Jan 9, 2027"]
}

test "an arrow in the first day's field counts as typing, and doesn't move the period" {
  tab = open_new_period()
  tab.press(each("up", "alt+up"))
  wait(1s)
  expect tab.value("First day") == "2027-02-09" and listed_day(tab) == ["Sat Jan 9, 2027"]
}

test "each pick is a step of its own, which a later refusal leaves alone" {
  tab = open_new_period()
  for day in ["Sat Jan 16, 2027", "Sat Jan 23, 2027"] {
    for key in ["space", "down", "enter"] { tab.press(key) }
    expect becomes_true(1s, () => listed_day(tab) == [day])
  }

  enter(tab, "First day", "2027-11-18")
  expect notices(tab).size == 1 and tab.value("First day") == "2027-01-23"
  tab.click("Undo")
  expect tab.value("First day") == "2027-01-16"
}

test "a pick that's still on trial can't undo another tab's work" {
  tab = open_new_period()
  for key in ["space", "down", "enter"] { tab.press(key) }
  expect becomes_true(1s, () => listed_day(tab) == ["Sat Jan 16, 2027"])
  tab.store(:local, "complex", json.encode(sample_with([chuseok()])))
  tab.focus("Length")
  expect listed_day(tab) == ["Tue Sep 14, 2027"] and tab.is_disabled("Undo")
}

test "a date that's still being typed goes to its own period when another is chosen" {
  tab = open_periods(sample_with([chuseok(), kimchi_season(60)]))
  tab.type("First day", "2027-09-15")
  choose_period(tab, "Kimchi season")
  wait(1s)
  expect tab.texts(css(".periods li"))
    == ["Chuseok Wed Sep 15, 2027", "Kimchi season Sat Nov 20, 2027"]
}

test "a picked date that's too close gets one notice, without waiting for the field to be left" {
  tab = open_periods(sample_with([chuseok(), kimchi_season(60)]))
  tab.type("First day", "2027-11-11")

  // A change that comes without a key is a pick.
  tab.fire_event("First day", "change")
  expect notices(tab).size == 1
  tab.focus("Length")
  expect notices(tab).size == 1 and tab.value("First day") == "2027-09-14"
}

// Types a date with pauses, and gives it if there is such a date. Nothing counts until it's
// entered.
fn type_any_date(tab: BrowserTab, edit dice: Rng) -> time.Date? {
  (year, month) = (if dice.chance(0.9) { 2027 } else { 1999 }, dice.between(10, 12))
  day = if dice.chance(0.2) { 31 } else { dice.between(1, 30) }
  saved = tab.stored(:local, "complex")
  for digit in "{month}{day.zero_pad(2)}{year}".chars {
    tab.press("{digit}")
    if dice.chance(0.4) { wait(1s) }
    expect tab.stored(:local, "complex") == saved
  }

  if dice.chance(0.5) { tab.press("enter") } else { tab.focus("Length") }
  time.Date.of(year, month, day)
}

// Wanders about the pop-up calendar with pauses, and gives the date that's picked at the end. Some
// browsers report a change at each step, and the tests' own only reports the last.
fn pick_any_date(
  tab: BrowserTab,
  edit dice: Rng,
  from: time.Date,
  reports_steps: Bool,
) -> time.Date? {
  var date = from
  tab.press("space")
  for _ in 0..dice.between(2, 4) {
    (key, days) = if dice.chance(0.5) { ("down", 7) } else { ("left", -1) }
    date = try date.plus_days(days)
    tab.press(key)
    if reports_steps { tab.fire_event("First day", "change") }
    wait(1s)
  }

  tab.press("enter")
  wait(1s)
  date
}

type Way = typed | picked | picked_in_steps

// Three days that start on this date leave a week on either side of the kimchi season.
fn is_free(date: time.Date) -> Bool {
  date.year == 2027 and (date <= in_2027(11, 10) or date >= in_2027(12, 11))
}

test "however a date is typed or picked, it's one step to undo, or else it changes nothing" {
  set_time_limit(120s)
  way = each(Way.all)
  var dice = random.new(1), complex = street()
  start = in_2027(11, 1)
  for period in [Period { start, days: 3 }, kimchi_season(60)] { _ = complex.periods.add(period) }
  tab = open_periods(complex)
  _ = tab.bounding_box("First day")  // This moves the test to Chromium.
  for _ in 0..10 {
    // This leaves a step to redo and none to undo.
    enter(tab, "Name", "Undone")
    tab.click("Undo")
    saved = tab.stored(:local, "complex")
    tab.focus("Name")
    tab.press("tab")
    entry = if way == :typed {
      type_any_date(tab, edit dice)
    } else {
      pick_any_date(tab, edit dice, start, way == :picked_in_steps)
    }

    if entry is some(date) and is_free(date) and date != start {
      expect listed_day(tab) == [date_and_year(date.day_number())] and tab.is_disabled("Redo")
      tab.click("Undo")
    }

    expect tab.stored(:local, "complex") == saved
    expect tab.is_disabled("Undo") and not tab.is_disabled("Redo")
    tab.focus("Length")
    expect tab.value("First day") == "{start}" and tab.stored(:local, "complex") == saved
  }
}
