// “Keep these sites” on the page: the switch, what edits do to kept sites, and the printout.
import test_tabs { BrowserTab, css, open_tab }
import ./complex { Complex }
import ./example_complexes { street }
import ./page_steps {
  bins, click_spot, drag, enter, extras, notes, open_kept, open_with, overflows, places,
  save_and_open_elsewhere, set, show_periods, six, totals,
}

with test_tabs

const switch = "Keep these sites"
const on_paper = "These sites are kept, and not chosen afresh."

fn set_grams(tab: BrowserTab, grams: Int) { set(tab, "Daily waste of a household", grams) }

test "turning on “Keep these sites” changes nothing that's shown, and is one step to undo" {
  tab = open_tab("/")
  before = tab.texts(css(".totals, .verdict, .site-card"))
  expect not tab.is_checked(switch) and not tab.is_disabled("Try another layout")
  tab.click(switch)
  expect tab.is_checked(switch) and tab.is_disabled("Try another layout")
  expect tab.texts(css(".totals, .verdict, .site-card")) == before
  expect places(tab) == six and bins(tab) == "4 5 3 3 3 4"
  tab.press("ctrl+z")
  expect not tab.is_checked(switch) and tab.is_disabled("Undo")
  tab.click("Redo")
  expect tab.is_checked(switch)
}

test "“Keep these sites” is there when there's a plan, and for as long as it's on" {
  expect open_with(Complex {}).count(css(".keep")) == 0
  tab = open_with(street())
  tab.click(switch)
  tab.click("Erase")
  drag(tab, 5, 5, 45, 15)
  expect totals(tab)[0] == "0" and tab.is_checked(switch)
  tab.click(switch)
  expect tab.count(css(".keep")) == 0
}

test "sites that are kept in one tab stay through an edit in another" {
  (first, second) = (open_tab("/"), open_tab("/"))
  first.click(switch)
  set_grams(second, 700)
  for tab in [first, second] {
    expect tab.is_checked(switch) and places(tab) == six and bins(tab) == "5 5 3 4 4 4"
  }
}

test "at 700 g the six kept sites stay and B overflows, until the switch is turned off" {
  tab = open_kept()
  set_grams(tab, 700)
  expect places(tab) == six and bins(tab) == "5 5 3 4 4 4"
  expect notes(tab) == ["Site B overflows every Sunday (by 47.4 kg)."]
  expect tab.texts(css("p.advice")) == [
    "More pickup days or more bins at a site may help. They're both in Settings. For more sites, turn off “Keep these sites”.",
  ]
  tab.click(switch)
  expect totals(tab)[..2] == ["7", "27"] and tab.count(css(".note.success")) == 1
  tab.click("Undo")
  expect places(tab) == six and tab.is_checked(switch)
}

test "at 400 g the six kept sites have fewer bins, and none is called wired" {
  tab = open_kept()
  set_grams(tab, 400)
  expect places(tab) == six and bins(tab) == "3 4 2 2 2 3"
  expect tab.count(css(".wired, #map .plug")) == 0
}

test "six kept sites stay with a limit of 4, and the warning says that it's because they're kept" {
  tab = open_kept()
  set(tab, "Most sites", 4)
  expect places(tab) == six and bins(tab) == "4 5 3 3 3 4"
  expect notes(tab) == ["These 6 sites stay because they're kept, which is over your limit of 4."]
  tab.click("Pin")
  click_spot(tab, 23, 8)
  expect notes(tab) == [
    "There are 7 sites, which is over your limit of 4, because you've kept 6. Any others are pinned, or needed to reach an entrance.",
  ]
}

test "kept sites stay with a walking goal of 70 m, and the long walks are named" {
  tab = open_kept()
  set(tab, "Longest walk to aim for", 70)
  expect places(tab) == six
  expect notes(tab)
    == ["The walk is over your 70 m goal from 102-2 (80 m), 104-1 (75 m) and 107-2 (80 m)."]
}

test "kept sites stay when a footpath is cut, and 102-1 walks to B" {
  tab = open_kept()
  tab.click("Erase")
  click_spot(tab, 20, 8)
  expect places(tab) == six and bins(tab) == "3 5 3 3 3 4"
  expect tab.texts(css(".site-card .load"))[1].starts_with("280 households")
  expect notes(tab)[0] == "Site B overflows every Sunday (by 23.6 kg)."
  tab.click("Entrances")
  expect tab.texts(css("tbody tr", showing: "102-1")) == ["102-1 B 100 m"]
}

test "pinning leaves a kept site in place, and a pin elsewhere comes and goes" {
  tab = open_kept()
  for button in ["Pin site B", "Unpin site B"] {
    tab.click(button)
    expect places(tab) == six and bins(tab) == "4 5 3 3 3 4"
  }

  tab.click("Pin")
  click_spot(tab, 23, 8)
  expect places(tab) == six[..1] + ["230 80"] + six[1..] and bins(tab) == "3 3 4 3 3 3 4"
  expect tab.texts(css(".wired")) == ["1 wired, 2 new"]
  tab.click("Unpin site B")
  expect places(tab) == six and bins(tab) == "4 5 3 3 3 4"
}

test "a pin that was showing when the switch was turned on stays when it's unpinned" {
  tab = open_with(street())
  tab.click("Pin")
  click_spot(tab, 25, 10)
  showing = places(tab)
  tab.click(switch)
  tab.click("Unpin")
  expect showing.has("250 100") and places(tab) == showing and tab.count(css("#map .plug")) == 0
}

test "kept sites take extras in the kimchi season" {
  tab = open_kept()
  set_grams(tab, 700)
  show_periods(tab)
  tab.click("Plan the kimchi season")
  enter(tab, "First day", "2027-11-20")
  expect places(tab) == six and extras(tab) == [2, 2, 1, 1, 0, 2]
  expect overflows(tab) == [
    "Site B overflows on Sun Nov 21 (by 40.6 kg) and Sun Nov 28 (by 137.2 kg). It has as many extras as one site may.",
    "Site E overflows on Sun Nov 28 (by 15 kg). The spare bins have run out.",
  ]
  expect notes(tab) == [
    "Sites B and E overflow.",
    "To end every overflow, it takes 11 spare bins in all, and a limit of 4 for “Most extras at one site”.",
    "With the spares as they are, 2 more pickups would end every overflow, on Sun Nov 21 and Sun Nov 28.",
  ]
}

test "a retry's sites are kept, through an edit, a reload and a file" {
  tab = open_tab("/")
  tab.click("Try another layout")
  retried = places(tab)
  expect not tab.is_disabled("Back to the first")
  tab.click(switch)
  expect places(tab) == retried and retried[0] == "180 80" and totals(tab)[2] == "60 m"
  expect tab.is_disabled("Try another layout") and tab.is_disabled("Back to the first")
  set_grams(tab, 700)
  expect places(tab) == retried
  tab.reload()
  expect places(tab) == retried and tab.is_checked(switch)

  other = save_and_open_elsewhere(tab)
  expect places(other) == retried and other.is_checked(switch)
  other.set_printing(true)
  expect other.is_visible(on_paper) and not other.is_visible(css(".keep"))
}

test "turning “Keep these sites” on and off again leaves a retry as it was" {
  tab = open_tab("/")
  tab.click("Try another layout")
  retried = places(tab)
  for _ in 0..2 { tab.click(switch) }
  expect places(tab) == retried
  tab.click("Back to the first")
  expect places(tab) == six
}

test "a kept site is left out while a window is too close, and the others stay" {
  tab = open_kept()
  set(tab, "Longest walk to aim for", 500)
  set(tab, "Most bins at one site", 20)
  tab.click("Windows")
  click_spot(tab, 15, 9)
  expect places(tab) == six[1..] and tab.count(css("#map .route")) == 24
  expect notes(tab) == [
    "The kept site at column 15, row 8 is left out, because it's too close to a window. It's crossed out on the map, and comes back once a site may go there.",
  ]
  expect tab.attribute(css("#map .left-out"), "transform") == "translate(150 80)"
  expect tab.is_visible("Kept site that's left out")
  tab.reload()
  tab.click("Erase")
  click_spot(tab, 15, 9)
  expect places(tab) == six and tab.count(css(".left-out, .key-left-out")) == 0
}

test "a kept site that breaks a rule only stands while it's pinned" {
  tab = open_kept()
  tab.click("Pin site A")
  tab.click("Windows")
  click_spot(tab, 15, 9)
  expect places(tab) == six
  expect notes(tab) == ["Pinned site A is too close to a window. It stays, but gets no more bins."]
  tab.click("Unpin site A")
  expect places(tab) == six[1..]
}

test "an entrance that's cut off from the kept sites gets a new one, until it's joined again" {
  tab = open_kept()
  set(tab, "Distance from any window, at least", 10)
  tab.click("Erase")
  click_spot(tab, 53, 8)
  expect places(tab) == six[..2] + ["540 80"] + six[2..] and tab.count(css("#map .route")) == 24
  expect notes(tab) == [
    "New site C isn't one that you kept. It's there because no footpath leads from 103-3 to any of the others.",
  ]
  tab.click("Footpath")
  click_spot(tab, 53, 8)
  expect places(tab) == six and tab.count(css(".note.success")) == 1
}

test "every tab's printout says that the sites are kept, and only when they are" {
  is_kept = each(true, false)
  tab = if is_kept { open_kept() } else { open_tab("/") }
  for topic in ["Plan", "Busy periods", "Entrances", "Settings"] {
    tab.click(topic)
    expect not tab.is_visible(on_paper)
    tab.set_printing(true)
    expect tab.is_visible(on_paper) == is_kept
    tab.set_printing(false)
  }
}

test "a printout doesn't pass off other sites as the kept ones" {
  tab = open_kept()
  set(tab, "Distance from any window, at least", 10)
  (tool, x, y) = each(("Windows", 15, 9), ("Erase", 53, 8), ("Pin", 23, 8))
  tab.click(tool)
  click_spot(tab, x, y)
  show_periods(tab)
  tab.set_printing(true)
  difference = if tool == "Windows" { "1 left out" } else { "1 added" }
  expect tab.is_visible("These sites are kept, with {difference} since.")
}

test "with a kept site left out, a pin elsewhere takes its letter, and the printout counts both" {
  tab = open_kept()
  tab.click("Windows")
  click_spot(tab, 15, 9)
  tab.click("Pin")
  click_spot(tab, 23, 8)
  expect places(tab) == ["230 80"] + six[1..] and bins(tab) == "5 4 3 3 3 4"
  expect tab.texts(css(".site-card .load"))[0].starts_with("220 households")
  expect tab.texts(css(".wired")) == ["1 wired, 4 new"]
  expect notes(tab) == [
    "The kept site at column 15, row 8 is left out, because it's too close to a window. It's crossed out on the map, and comes back once a site may go there.",
    "The walk is over your 90 m goal from 101-1 (105 m).",
  ]
  tab.set_printing(true)
  expect tab.is_visible("These sites are kept, with 1 left out and 1 added since.")
}

test "pinning a left-out site's cross brings it back, with only its wired bins" {
  tab = open_kept()
  tab.click("Windows")
  click_spot(tab, 15, 9)
  tab.click("Pin")
  click_spot(tab, 15, 8)
  expect places(tab) == six and tab.texts(css(".wired")) == ["1 wired, 0 new"]
  expect tab.texts(css(".site-card .load"))[0].starts_with("170 households")
  by_window = "Pinned site A is too close to a window. It stays, but gets no more bins."
  expect notes(tab) == [
    "Site A overflows every Tuesday (by 87 kg), Thursday (by 87 kg), Saturday (by 105.7 kg) and Sunday (by 217.9 kg).",
    by_window,
  ]
  enter(tab, "Wired bins", "4")
  expect notes(tab) == [by_window]
}
