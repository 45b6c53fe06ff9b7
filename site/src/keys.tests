import random
import test_tabs { BrowserTab, becomes_true, css, role, wait }
import time
import ./complex { Complex, Period }
import ./example_complexes { street }
import ./periods { Periods }
import ./page_steps { click_spot, is_inside, open_with, path_of, point }

with test_tabs

test "windows can be drawn, undone and redone with the keys alone" {
  tab = open_with(street())
  tab.press("w")
  tab.focus("The complex")
  for key in ["up", "enter", "shift+right", "left", "left", "left", "enter"] { tab.press(key) }
  expect path_of(tab, ".window") == "M300 190h0M310 190h0M320 190h0"
  tab.press("ctrl+z")
  expect path_of(tab, ".window") == ""
  tab.press("ctrl+shift+z")
  expect path_of(tab, ".window") == "M300 190h0M310 190h0M320 190h0"
}

fn shows_cursor(tab: BrowserTab) -> Bool {
  is_inside(tab.bounding_box(css(".stroke circle")), tab.bounding_box(css(".map-frame")))
}

test "a zoomed map follows the keyboard's cursor" {
  tab = open_with(street())
  tab.click("Zoom in")
  tab.focus("The complex")
  for _ in 0..5 { tab.press("shift+right") }
  wait(1s)
  expect shows_cursor(tab)
}

test "the cursor is in sight after any arrow, at any zoom and on a phone" {
  set_time_limit(120s)
  zooms = each(0..3)
  tab = open_with(street())
  if each(true, false) { tab.resize(360, 740) }
  for _ in 0..zooms { tab.click("Zoom in") }
  tab.focus("The complex")
  var dice = random.new(zooms), arrows: List<Text> = ["left", "right", "up", "down"]
  dice.shuffle(edit arrows)

  // Each run is long enough to cross the map.
  for arrow in arrows {
    for _ in 0..14 {
      tab.press(if dice.chance(0.9) { "shift+{arrow}" } else { arrow })
      expect becomes_true(1s, () => shows_cursor(tab))
    }
  }
}

test "Escape or another tool cancels a stroke that's under way" {
  tab = open_with(street())
  tab.press("f")
  point(tab, 5, 20)
  tab.pointer_down()
  point(tab, 15, 20)
  tab.press(each("escape", "x"))
  tab.pointer_up()
  expect tab.is_disabled("Undo")
}

test "typing a name doesn't change the tool" {
  tab = open_with(street())
  click_spot(tab, 16, 9)
  tab.type("Entrance name", "few")
  tab.press("enter")
  expect tab.texts(css(".tools [aria-pressed=true]")) == ["Select"]
  expect tab.value("Entrance name") == "few"
}

test "a chart's figures can be read with the keys alone" {
  tab = open_with(street())
  tab.focus("Pin site A")
  for key in ["tab", "right"] { tab.press(key) }
  wait(1s)
  expect tab.texts(role(:tooltip)) == ["Tuesday: 160 kg, 54% full"]
  tab.press("tab")
  expect tab.is_focused("Select site B")
}

fn focused_tip(tab: BrowserTab) -> Text? {
  if tab.count(css("[data-tip]:focus")) == 0 { return none }
  tab.attribute(css(":focus"), "data-tip")
}

test "Tab and the arrows reach everything that has a tooltip" {
  set_time_limit(120s)
  tab = open_with(Complex {
    ..street(),
    periods: Periods.of_one(Period {
      start: time.Date { year: 2027, month: 11, day: 20 },
      days: 20,
    }),
  })

  tab.click(each("Plan", "Busy periods", "Entrances", "Settings"))
  tab.focus("Name of the complex")
  var reached = 0
  for _ in 0..60 {
    tab.press("tab")
    if tab.count(css(".app:focus-within")) == 0 or tab.is_focused("Name of the complex") { break }
    var seen = Set<Text>()
    while focused_tip(tab) is some(tip) and not seen.has(tip) {
      seen.add(tip)
      tab.press("right")
    }

    reached += seen.size
  }

  expect reached == tab.count(css("[data-tip]:not(:disabled)"))
}

test "the help lists the keys" {
  tab = open_with(street())
  tab.click("Help")
  expect tab.has_text(css("dl.shortcuts"), "Truck road")
  tab.click("Close")
  expect tab.count(css("dialog")) == 0
}
