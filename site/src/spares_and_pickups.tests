// The spares and the pickups that a busy period is told it needs, and what following that does. The
// figures are the owner's, on the sample.
import test_tabs { BrowserTab, css }
import ./complex { Period, Pin }
import ./grid { Spot }
import ./example_complexes { chuseok, kimchi_season, sample_with, without_truck }
import ./page_steps { enter, extras, mark_date, marks, notes, open_periods, overflows }

with test_tabs

const clear_without_extras: List<Text> = ["Nothing overflows, even without extra bins."]
const clear_with_extras: List<Text> = ["With the extra bins, nothing overflows."]

fn takes(spares: Int, limit: Int) -> Text {
  "To end every overflow, it takes {spares} spare bins in all, and a limit of {limit} for “Most extras at one site”."
}

fn suggests(count: Str, dates: Str) -> Text {
  "With the spares as they are, {count} would end every overflow, on {dates}."
}

fn cannot(date: Str) -> Text {
  "Pickups can't end every overflow with the spares as they are. Even with one on every free date, {date} would still overflow."
}

fn can_book(tab: BrowserTab) -> Bool { tab.count(css(".panel .primary")) > 0 }

test "pickups can't make up for three days without a truck, but eight spares can" {
  tab = open_periods(sample_with([]))
  tab.click("Add a period")
  enter(tab, "Name", "Chuseok")
  enter(tab, "First day", "2027-09-14")
  enter(tab, "Extra waste each day", "50")
  enter(tab, "Spare bins to borrow", "0")
  expect notes(tab) == clear_without_extras
  for day in [14, 15, 16] { mark_date(tab, 9, day, "No truck") }
  expect overflows(tab)
    == [
      "Site A overflows on Thu Sep 16 (by 114.3 kg).",
      "Site B overflows on Wed Sep 15 (by 6 kg) and Thu Sep 16 (by 195.8 kg).",
      "Site C overflows on Thu Sep 16 (by 8.6 kg).",
      "Site D overflows on Thu Sep 16 (by 99.3 kg).",
      "Site E overflows on Thu Sep 16 (by 44.9 kg).",
      "Site F overflows on Thu Sep 16 (by 53.8 kg).",
    ].map(text => "{text} The spare bins have run out.")
  expect notes(tab) == ["Sites A, B, C, D, E and F overflow.", takes(8, 2), cannot("Wed Sep 15")]
  expect not can_book(tab)
  enter(tab, "Spare bins to borrow", "8")
  expect extras(tab) == [2, 2, 1, 1, 1, 1] and notes(tab) == clear_with_extras
  expect tab.texts(css(".schedule"))
    == ["Put out 8 extra bins on Tue Sep 14, until the pickup on Fri Sep 17."]
}

test "one missed truck takes two pickups, or one and a spare" {
  tab = open_periods(sample_with([without_truck(chuseok(), 9, [15])]))
  expect notes(tab).last() == suggests("2 more pickups", "Tue Sep 14 and Thu Sep 16")
  enter(tab, "Spare bins to borrow", "1")
  expect notes(tab).last() == suggests("1 more pickup", "Thu Sep 16")
  tab.click("Book 1 pickup")
  expect extras(tab) == [0, 1, 0, 0, 0, 0] and notes(tab) == clear_with_extras
}

test "one pickup does for the kimchi season, and one Undo takes it back" {
  tab = open_periods(sample_with([kimchi_season(100)]))
  before = ["Sites B, C, E and F overflow.", takes(13, 4), suggests("1 more pickup", "Sun Nov 28")]
  expect extras(tab) == [2, 2, 0, 2, 1, 1] and notes(tab) == before and can_book(tab)
  tab.click("Book 1 pickup")
  expect extras(tab) == [2, 2, 1, 1, 1, 1] and notes(tab) == clear_with_extras and not can_book(tab)
  tab.click("Undo")
  expect notes(tab) == before
  for day in [21, 28] { mark_date(tab, 11, day, "No truck") }
  expect notes(tab).last() == suggests("1 more pickup", "Sat Nov 27")
}

test "a heavy season takes seven pickups, and Sundays without a truck rule that out" {
  tab = open_periods(sample_with([kimchi_season(200)]))
  dates = "Sun Nov 21, Tue Nov 23, Thu Nov 25, Sat Nov 27, Sun Nov 28, Tue Nov 30 and Thu Dec 2"
  expect notes(tab)[1..] == [takes(26, 7), suggests("7 more pickups", dates)]
  tab.click("Book 7 pickups")
  expect marks(tab) == ["Extra pickup: {dates}."] and notes(tab) == clear_with_extras
  tab.click("Undo")
  expect marks(tab).is_empty()
  for (month, day) in [(11, 21), (11, 28), (12, 5)] { mark_date(tab, month, day, "No truck") }
  expect notes(tab).last() == cannot("Sun Nov 21")
}

test "a pickup may be needed after the last day, and doesn't end the charts" {
  tab = open_periods(sample_with([Period { ..kimchi_season(60), spare_bins: 0 }]))
  expect notes(tab).last() == suggests("3 more pickups", "Sun Nov 21, Sun Nov 28 and Sun Dec 5")
  tab.click("Book 3 pickups")
  expect notes(tab) == clear_without_extras
  ticks = tab.texts(css(".site-card:first-child .tick"))
  expect ticks.size == 16 and ticks.last() == "5"
}

test "pickups help a pin that can take no extras" {
  var complex = sample_with([kimchi_season(60)])
  complex.pins[Spot(8, 8)] = Pin { bins: 2 }
  tab = open_periods(complex)
  expect overflows(tab) == [
    "Site A overflows on Sun Nov 21 (by 2.4 kg) and Sun Nov 28 (by 28.8 kg). It's pinned where it can't have extras.",
  ]
  expect notes(tab) == [
    "Site A overflows.",
    "No extras can go to site A, so spares won't help there.",
    suggests("2 more pickups", "Sun Nov 21 and Sun Nov 28"),
  ]
  tab.click("Book 2 pickups")
  expect extras(tab) == [0, 0, 1, 0, 0, 0, 0] and notes(tab) == clear_with_extras
}

test "a missed truck on New Year's Eve takes 17 spares, or one pickup in the new year" {
  tab = open_periods(sample_with([]))
  tab.click("Add a period")
  enter(tab, "First day", "2027-12-30")
  mark_date(tab, 12, 31, "No truck")
  expect extras(tab) == [2, 2, 0, 2, 1, 1]
  expect tab.texts(css(".schedule"))
    == ["Put out 8 extra bins on Thu Dec 30, until the pickup on Mon Jan 3."]
  expect overflows(tab)[1]
    == "Site B overflows on Sat Jan 1 (by 59 kg) and Sun Jan 2 (by 210.8 kg). It has as many extras as one site may."
  expect notes(tab)
    == ["Sites A, B, C, D, E and F overflow.", takes(17, 5), suggests("1 more pickup", "Sat Jan 1")]
  tab.click("Book 1 pickup")
  expect extras(tab) == [0, 1, 0, 1, 0, 0] and notes(tab) == clear_with_extras
}
