// The owner's cases for busy periods, on the sample. Case 8 is in truck_dates.tests.
import test_tabs { BrowserTab, css, open_tab }
import ./complex { Period, Pin }
import ./grid { Spot }
import ./example_complexes { chuseok, kimchi_season, sample_with, without_truck }
import ./page_steps {
  choose_period, enter, extras, mark_date, marks, notes, notices, open_periods, overflows,
  period_badge, save_and_open_elsewhere, show_periods,
}

with test_tabs

const clear_without_extras: List<Text> = ["Nothing overflows, even without extra bins."]
const clear_with_extras: List<Text> = ["With the extra bins, nothing overflows."]

fn takes(spares: Int, limit: Int) -> Text {
  "To end every overflow, it takes {spares} spare bins in all, and a limit of {limit} for “Most extras at one site”."
}

fn suggests(count: Str, dates: Str) -> Text {
  "With the spares as they are, {count} would end every overflow, on {dates}."
}

fn cannot(date: Str) -> Text {
  "Pickups can't end every overflow with the spares as they are. Even with one on every free date, {date} would still overflow."
}

fn can_book(tab: BrowserTab) -> Bool { tab.count(css(".panel .primary")) > 0 }

test "case 1: pickups can't make up for three days without a truck, but eight spares can" {
  tab = open_periods(sample_with([]))
  tab.click("Add a period")
  enter(tab, "Name", "Chuseok")
  enter(tab, "First day", "2027-09-14")
  enter(tab, "Extra waste each day", "50")
  enter(tab, "Spare bins to borrow", "0")
  expect notes(tab) == clear_without_extras
  for day in [14, 15, 16] { mark_date(tab, 9, day, "No truck") }
  expect overflows(tab)
    == [
      "Site A overflows on Thu Sep 16 (by 114.3 kg).",
      "Site B overflows on Wed Sep 15 (by 6 kg) and Thu Sep 16 (by 195.8 kg).",
      "Site C overflows on Thu Sep 16 (by 8.6 kg).",
      "Site D overflows on Thu Sep 16 (by 99.3 kg).",
      "Site E overflows on Thu Sep 16 (by 44.9 kg).",
      "Site F overflows on Thu Sep 16 (by 53.8 kg).",
    ].map(text => "{text} The spare bins have run out.")
  expect notes(tab) == ["Sites A, B, C, D, E and F overflow.", takes(8, 2), cannot("Wed Sep 15")]
  expect not can_book(tab)
  enter(tab, "Spare bins to borrow", "8")
  expect extras(tab) == [2, 2, 1, 1, 1, 1] and notes(tab) == clear_with_extras
  expect tab.texts(css(".schedule"))
    == ["Put out 8 extra bins on Tue Sep 14, until the pickup on Fri Sep 17."]
}

test "case 2: one missed truck takes two pickups, or one and a spare" {
  tab = open_periods(sample_with([without_truck(chuseok(), 9, [15])]))
  expect notes(tab).last() == suggests("2 more pickups", "Tue Sep 14 and Thu Sep 16")
  enter(tab, "Spare bins to borrow", "1")
  expect notes(tab).last() == suggests("1 more pickup", "Thu Sep 16")
  tab.click("Book 1 pickup")
  expect extras(tab) == [0, 1, 0, 0, 0, 0] and notes(tab) == clear_with_extras
}

test "case 3: one pickup does for the kimchi season, and one Undo takes it back" {
  tab = open_periods(sample_with([kimchi_season(100)]))
  before = ["Sites B, C, E and F overflow.", takes(13, 4), suggests("1 more pickup", "Sun Nov 28")]
  expect extras(tab) == [2, 2, 0, 2, 1, 1] and notes(tab) == before and can_book(tab)
  tab.click("Book 1 pickup")
  expect extras(tab) == [2, 2, 1, 1, 1, 1] and notes(tab) == clear_with_extras and not can_book(tab)
  tab.click("Undo")
  expect notes(tab) == before
  for day in [21, 28] { mark_date(tab, 11, day, "No truck") }
  expect notes(tab).last() == suggests("1 more pickup", "Sat Nov 27")
}

test "case 4: a heavy season takes seven pickups, and Sundays without a truck rule that out" {
  tab = open_periods(sample_with([kimchi_season(200)]))
  dates = "Sun Nov 21, Tue Nov 23, Thu Nov 25, Sat Nov 27, Sun Nov 28, Tue Nov 30 and Thu Dec 2"
  expect notes(tab)[1..] == [takes(26, 7), suggests("7 more pickups", dates)]
  tab.click("Book 7 pickups")
  expect marks(tab) == ["Extra pickup: {dates}."] and notes(tab) == clear_with_extras
  tab.click("Undo")
  expect marks(tab).is_empty()
  for (month, day) in [(11, 21), (11, 28), (12, 5)] { mark_date(tab, month, day, "No truck") }
  expect notes(tab).last() == cannot("Sun Nov 21")
}

test "case 5: a pickup may be needed after the last day, and doesn't end the charts" {
  tab = open_periods(sample_with([Period { ..kimchi_season(60), spare_bins: 0 }]))
  expect notes(tab).last() == suggests("3 more pickups", "Sun Nov 21, Sun Nov 28 and Sun Dec 5")
  tab.click("Book 3 pickups")
  expect notes(tab) == clear_without_extras
  ticks = tab.texts(css(".site-card:first-child .tick"))
  expect ticks.size == 16 and ticks.last() == "5"
}

test "case 6: pickups help a pin that can take no extras" {
  var complex = sample_with([kimchi_season(60)])
  complex.pins[Spot(8, 8)] = Pin { bins: 2 }
  tab = open_periods(complex)
  expect overflows(tab) == [
    "Site A overflows on Sun Nov 21 (by 2.4 kg) and Sun Nov 28 (by 28.8 kg). It's pinned where it can't have extras.",
  ]
  expect notes(tab) == [
    "Site A overflows.",
    "No extras can go to site A, so spares won't help there.",
    suggests("2 more pickups", "Sun Nov 21 and Sun Nov 28"),
  ]
  tab.click("Book 2 pickups")
  expect extras(tab) == [0, 0, 1, 0, 0, 0, 0] and notes(tab) == clear_with_extras
}

test "a missed truck on New Year's Eve takes 17 spares, or one pickup in the new year" {
  tab = open_periods(sample_with([]))
  tab.click("Add a period")
  enter(tab, "First day", "2027-12-30")
  mark_date(tab, 12, 31, "No truck")
  expect extras(tab) == [2, 2, 0, 2, 1, 1]
  expect tab.texts(css(".schedule"))
    == ["Put out 8 extra bins on Thu Dec 30, until the pickup on Mon Jan 3."]
  expect overflows(tab)[1]
    == "Site B overflows on Sat Jan 1 (by 59 kg) and Sun Jan 2 (by 210.8 kg). It has as many extras as one site may."
  expect notes(tab)
    == ["Sites A, B, C, D, E and F overflow.", takes(17, 5), suggests("1 more pickup", "Sat Jan 1")]
  tab.click("Book 1 pickup")
  expect extras(tab) == [0, 1, 0, 1, 0, 0] and notes(tab) == clear_with_extras
}

// All that the tab shows for each of the three periods, and then the Plan tab.
fn everything(tab: BrowserTab) -> List<Text> {
  show_periods(tab)
  var shown = period_badge(tab) + tab.texts(css(".periods strong"))
  for name in ["Seollal", "Chuseok", "Kimchi season"] {
    choose_period(tab, name)
    shown += tab.texts(css(".panel"))
  }

  tab.click("Plan")
  shown + tab.texts(css(".panel"))
}

test "case 7: three periods leave each other and the plan alone, and are kept" {
  set_time_limit(120s)
  tab = open_periods(sample_with([without_truck(chuseok(), 9, [14, 15, 16]), kimchi_season(100)]))
  in_chuseok = overflows(tab)
  tab.click("Add a period")
  enter(tab, "Name", "Seollal")
  enter(tab, "First day", "2027-02-06")
  enter(tab, "Length", "4")
  enter(tab, "Extra waste each day", "50")
  enter(tab, "Spare bins to borrow", "0")
  for day in [6, 7, 8] { mark_date(tab, 2, day, "No truck") }
  expect notes(tab)[..2] == ["Sites A, B, C, D, E and F overflow.", takes(18, 5)]
  expect overflows(tab)[1].contains("Tue Feb 9 (by 436.1 kg)")
  choose_period(tab, "Chuseok")
  expect overflows(tab) == in_chuseok

  shown = everything(tab)
  expect shown[..4] == ["16", "Seollal", "Chuseok", "Kimchi season"]
  expect shown.last() == open_tab("/", browser: "home").texts(css(".panel"))[0]
  tab.reload()
  expect everything(tab) == shown
  expect everything(save_and_open_elsewhere(tab)) == shown

  show_periods(tab)
  enter(tab, "First day", "2027-09-23")
  expect notices(tab)[0].contains("“Chuseok”") and tab.value("First day") == "2027-11-20"
  enter(tab, "First day", "2027-09-24")
  expect tab.texts(css(".periods small"))[2] == "Fri Sep 24, 2027"
}
