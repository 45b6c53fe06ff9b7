// Every figure on the page is tried at both ends of its range, and with what isn't a number.
import test_tabs { BrowserTab, css, wait }
import time
import ./complex { Pin, Period }
import ./grid { Spot }
import ./example_complexes { street }
import ./periods { Periods }
import ./page_steps { click_spot, enter, notices, open_with, show_periods }

with test_tabs

type Place = settings | period | entrances | entrance | pin

fn open_at(place: Place) -> BrowserTab {
  var complex = street()
  complex.entrances.retain((_, entrance) => entrance.name == "West")
  complex.pins[Spot(20, 10)] = Pin { bins: 2 }
  complex.periods = Periods.of_one(Period { start: time.Date { year: 2027, month: 11, day: 20 } })
  tab = open_with(complex)
  match place {
    :settings => tab.click("Settings")
    :period => show_periods(tab)
    :entrances => tab.click("Entrances")
    :entrance => click_spot(tab, 10, 9)
    :pin => click_spot(tab, 20, 10)
  }

  tab
}

// Each figure's name, with the least and the most that it may be.
fn figures_at(place: Place) -> List<(Text, Int, Int)> {
  match place {
    :settings => [
      ("Daily waste of a household", 0, 20_000),
      ("Extra at weekends", 0, 1000),
      ("Distance from any window, at least", 1, 500),
      ("Distance from a truck road, at most", 1, 500),
      ("Longest walk to aim for", 1, 500),
      ("Most sites", 1, 26),
      ("One bin holds", 1, 2000),
      ("Add a bin when a site fills past", 10, 100),
      ("Most bins at one site", 1, 20),
    ]
    :period => [
      ("Length", 1, 42),
      ("Extra waste each day", 0, 1000),
      ("Spare bins to borrow", 0, 500),
      ("Most extras at one site", 1, 20),
    ]
    :entrances => [("Households at West", 0, 2000), ("Grams at West", 0, 20_000)]
    :entrance => [("Households", 0, 2000), ("Grams each a day", 0, 20_000)]
    :pin => [("Wired bins", 1, 20)]
  }
}

test "every figure takes the range that its notice gives, and nothing else" {
  set_time_limit(120s)
  place = each(Place.all)
  tab = open_at(place)
  expect tab.count(css("[inputmode=numeric]")) == figures_at(place).size
  for (name, least, most) in figures_at(place) {
    // An entrance's own grams are the one figure that may be left out.
    is_optional = name.starts_with("Grams")
    range =
      "from {least} to {most.with_commas()}{if is_optional { ", or leave it blank" } else { "" }}"
    for number in [most, least] {
      enter(tab, name, number.with_commas())
      expect notices(tab).is_empty() and tab.value(name).replace(",", "") == "{number}"
    }

    saved = tab.stored(:local, "complex")
    for text in ["{least - 1}", "{most + 1}", "ten", "1.5", ""] {
      if text == "" and is_optional { continue }
      enter(tab, name, text)
      expect notices(tab) == ["{name}: Enter a whole number {range}."]
      expect tab.stored(:local, "complex") == saved and tab.value(name) == "{least}"
      tab.click(css(".toast button"))
    }
  }
}

test "a first day that's blank or out of range gets a notice, once it's entered or left" {
  tab = open_at(:period)
  tab.type("First day", each("", "1999-12-31", "3000-01-01"))
  wait(1s)
  expect notices(tab).is_empty()
  if each(true, false) { tab.focus("Length") } else { tab.press("enter") }
  expect notices(tab) == ["First day: Enter a date in the years 2000 to 2999."]
  expect tab.value("First day") == "2027-11-20" and tab.is_disabled("Undo")
}
