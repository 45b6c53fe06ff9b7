import test_tabs { css, open_tab, wait }
import ./page_steps { is_inside, show_periods }

with test_tabs

test "the first visit shows the sample, with a walk from each entrance" {
  tab = open_tab("/")
  expect tab.count(css("#map .entrance")) == 24 and tab.count(css("#map .route")) == 24
  expect tab.texts(css("#map .site .letter")) == ["A", "B", "C", "D", "E", "F"]
  expect tab.is_visible("This complex is a sample.")
  tab.click("Try another layout")
  expect not tab.is_visible("This complex is a sample.")
}

test "the sample's totals and its first site's chart match a count by hand" {
  tab = open_tab("/")
  expect tab.texts(css(".totals dd")) == ["6", "22", "52 m", "80 m"]

  // Site A has all of 101, and the first entrance of 102. Its bins hold 400 kg.
  expect tab.texts(css(".site-card h3 .plain"))[0] == "A 4 bins"
  expect tab.texts(css(".site-card .load"))[0] == "170 households, 93.5 kg a weekday"
  expect tab.texts(css(".site-card:first-child .percent"))
    == ["24", "47", "24", "47", "24", "52", "80"]
  expect tab.texts(css(".site-card:first-child .pickup .tick")) == ["Mon", "Wed", "Fri"]
  expect tab.texts(css(".note")) == [
    "All 898 households can walk to a site within 90 m, and nothing overflows in an ordinary week.",
  ]
}

test "every tab fits a phone" {
  tab = open_tab("/")
  tab.resize(360, 740)
  show_periods(tab)
  tab.click("Plan the kimchi season")
  for topic in ["Busy periods", "Plan", "Entrances", "Settings"] {
    tab.click(topic)
    expect not tab.overflows_horizontally(css("html"))
      and not tab.overflows_horizontally(css(".panel"))
  }
}

test "the map and the strip under it fit a low, wide window" {
  tab = open_tab("/")
  tab.resize(1500, 700)
  tab.click("Pin site A")
  strip = tab.bounding_box(css(".inspector"))
  expect strip.y + strip.height <= 700.0
}

test "all the tools fit a small laptop's window" {
  tab = open_tab("/")
  tab.resize(1024, 700)
  expect not tab.overflows_horizontally(css(".tools"))
}

test "a printout has the map and every site, and no tools" {
  tab = open_tab("/")
  expect tab.is_visible("Footpath") and tab.is_visible(css(".tools"))
  tab.set_printing(true)
  expect tab.is_visible(css("#map")) and not tab.is_visible(css(".tools"))
  expect tab.texts(css(".site-card .load")).size == 6
}

test "a printout of a zoomed map has all eight buildings and every site" {
  tab = open_tab("/")
  for _ in 0..2 { tab.click("Zoom in") }
  wait(1s)
  tab.set_printing(true)
  frame = tab.bounding_box(css(".map-frame"))
  expect tab.bounding_boxes(css("#map .roof")).count(roof => is_inside(roof, frame)) == 8
  expect tab.bounding_boxes(css("#map .site")).count(site => is_inside(site, frame)) == 6
}

test "the whole map is printed however it's zoomed and panned, and the screen stays as it was" {
  set_time_limit(120s)
  tab = open_tab("/")
  if each(true, false) { tab.resize(360, 740) }
  for _ in 0..each(0..3) { tab.click("Zoom in") }
  tab.focus("The complex")
  for _ in 0..4 {
    for arrow in ["shift+right", "shift+up"] { tab.press(arrow) }
  }

  wait(1s)
  on_screen = tab.bounding_box(css("#map"))
  tab.set_printing(true)
  expect is_inside(tab.bounding_box(css("#map")), tab.bounding_box(css(".map-frame")))
  wait(1s)
  tab.set_printing(false)
  expect tab.bounding_box(css("#map")) == on_screen
}

test "clicking and typing at random never breaks the page" {
  set_time_limit(120s)
  open_tab("/").run_random_steps(60)
}
