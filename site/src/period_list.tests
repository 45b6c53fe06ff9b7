import test_tabs { BrowserTab, css, open_tab }
import ./complex { Entrance, Pin }
import ./grid { Spot }
import ./example_complexes { chuseok, kimchi_season, sample_with, without_truck }
import ./page_steps {
  choose_period, enter, extras, mark_date, notes, notices, open_periods, overflows, period_badge,
  save_and_open_elsewhere, show_periods,
}

with test_tabs

fn rows(tab: BrowserTab) -> List<Text> { tab.texts(css(".periods li")) }

fn chosen(tab: BrowserTab) -> List<Text> { tab.texts(css(".periods [aria-current=true] strong")) }

test "periods are listed by first day, and the panel, map and printout show the chosen one" {
  tab = open_periods(sample_with([kimchi_season(100), chuseok()]))
  expect rows(tab) == ["Chuseok Tue Sep 14, 2027", "Kimchi season Sat Nov 20, 2027 Overflows"]
  expect tab.value("Name") == "Chuseok" and tab.count(css("#map .overflowing")) == 0
  expect notes(tab) == ["Nothing overflows, even without extra bins."]
  choose_period(tab, "Kimchi season")
  expect tab.value("First day") == "2027-11-20" and tab.value("Spare bins to borrow") == "8"
  expect tab.texts(css("#map .overflowing .letter")) == ["B", "C", "E", "F"]
  tab.set_printing(true)
  expect tab.is_visible("Kimchi season") and not tab.is_visible("Chuseok")
}

test "a period is added on free dates, named, removed and brought back" {
  tab = open_periods(sample_with([]))
  for _ in 0..2 { tab.click("Add a period") }
  expect tab.is_focused("Name")
  enter(tab, "Name", "설날")
  tab.click("Plan the kimchi season")
  expect rows(tab)
    == ["New period Mon Mar 1, 2027", "설날 Thu Mar 11, 2027", "Kimchi season Sat Nov 20, 2027"]
  expect chosen(tab) == ["Kimchi season"] and not tab.is_visible("Plan the kimchi season")
  choose_period(tab, "New period")
  enter(tab, "Name", " ")
  expect chosen(tab) == ["Unnamed period"]
  tab.click("Remove this period")
  expect tab.has_text(css("dialog"), "Remove “Unnamed period”?")
  tab.click("Remove")
  expect chosen(tab) == ["설날"] and rows(tab).size == 2
  choose_period(tab, "Kimchi season")
  tab.click("Undo")
  expect chosen(tab) == ["Kimchi season"] and rows(tab).size == 3
}

// The tests' clock starts on March 1, 2027.
test "the kimchi season starts on the first free date if another period is in its way" {
  tab = open_periods(sample_with([]))
  tab.click("Add a period")
  enter(tab, "First day", "2027-11-15")
  tab.click("Plan the kimchi season")
  expect rows(tab) == ["New period Mon Nov 15, 2027", "Kimchi season Thu Nov 25, 2027"]
  expect extras(tab) == [1, 2, 0, 1, 1, 1]
  expect notes(tab) == ["With the extra bins, nothing overflows."]
  expect tab.texts(css(".schedule"))
    == ["Put out 6 extra bins on Thu Nov 25, until the pickup on Fri Dec 10."]
}

test "there's no button for a ninth period" {
  tab = open_periods(sample_with(List.filled(7, chuseok())))
  tab.click("Add a period")
  expect rows(tab).size == 8 and tab.is_visible("A drawing can have up to 8 periods.")
  expect not tab.is_visible("Add a period") and not tab.is_visible("Plan the kimchi season")
}

test "a period that moves past another stays chosen" {
  tab = open_periods(sample_with([chuseok(), kimchi_season(60)]))
  enter(tab, "First day", "2028-10-02")
  expect rows(tab)[1] == "Chuseok Mon Oct 2, 2028" and chosen(tab) == ["Chuseok"]
  tab.click("Undo")
  expect tab.value("First day") == "2027-09-14" and chosen(tab) == ["Chuseok"]
}

test "a first day or a length that comes too close is refused, naming the other period" {
  (field, refused, taken) = each(("First day", "2027-11-11", "2027-11-10"), ("Length", "31", "30"))
  tab = open_periods(sample_with([chuseok(), kimchi_season(60)]))
  enter(tab, "First day", "2027-10-14")
  (before, saved) = (tab.value(field), tab.stored(:local, "complex"))
  enter(tab, field, refused)
  expect notices(tab) == [
    "{field}: That's too close to “Kimchi season” (Sat Nov 20 to Fri Dec 3). Leave at least seven days between periods.",
  ]
  expect tab.value(field) == before and tab.stored(:local, "complex") == saved
  enter(tab, field, taken)
  expect tab.value(field) == taken and tab.stored(:local, "complex") != saved
}

test "the badge counts every period's overflowing sites, and each other problem once" {
  var complex = sample_with([kimchi_season(200), kimchi_season(200)])
  complex.entrances[Spot(0, 0)] = Entrance { name: "Lodge", households: 1 }
  complex.pins[Spot(59, 0)] = Pin { bins: 1 }
  expect period_badge(open_periods(complex)) == ["14"]
}

// All that the tab shows for each of the three periods, and then the Plan tab.
fn everything(tab: BrowserTab) -> List<Text> {
  show_periods(tab)
  var shown = period_badge(tab) + tab.texts(css(".periods strong"))
  for name in ["Seollal", "Chuseok", "Kimchi season"] {
    choose_period(tab, name)
    shown += tab.texts(css(".panel"))
  }

  tab.click("Plan")
  shown + tab.texts(css(".panel"))
}

test "three periods leave each other and the plan alone, and are saved" {
  set_time_limit(120s)
  tab = open_periods(sample_with([without_truck(chuseok(), 9, [14, 15, 16]), kimchi_season(100)]))
  in_chuseok = overflows(tab)
  tab.click("Add a period")
  enter(tab, "Name", "Seollal")
  enter(tab, "First day", "2027-02-06")
  enter(tab, "Length", "4")
  enter(tab, "Extra waste each day", "50")
  enter(tab, "Spare bins to borrow", "0")
  for day in [6, 7, 8] { mark_date(tab, 2, day, "No truck") }
  expect notes(tab)[..2] == [
    "Sites A, B, C, D, E and F overflow.",
    "To end every overflow, it takes 18 spare bins in all, and a limit of 5 for “Most extras at one site”.",
  ]
  expect overflows(tab)[1].contains("Tue Feb 9 (by 436.1 kg)")
  choose_period(tab, "Chuseok")
  expect overflows(tab) == in_chuseok

  shown = everything(tab)
  expect shown[..4] == ["16", "Seollal", "Chuseok", "Kimchi season"]
  expect shown.last() == open_tab("/", browser: "home").texts(css(".panel"))[0]
  tab.reload()
  expect everything(tab) == shown
  expect everything(save_and_open_elsewhere(tab)) == shown

  show_periods(tab)
  enter(tab, "First day", "2027-09-23")
  expect notices(tab)[0].contains("“Chuseok”") and tab.value("First day") == "2027-11-20"
  enter(tab, "First day", "2027-09-24")
  expect tab.texts(css(".periods small"))[2] == "Fri Sep 24, 2027"
}
