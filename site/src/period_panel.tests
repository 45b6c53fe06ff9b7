import test_tabs { BrowserTab, css, open_tab }
import ./complex { Complex, Pin, Period }
import ./grid { Spot }
import ./example_complexes { kimchi_season, sample_with, street }
import ./page_steps {
  enter, mark_date, notes, open_periods, open_with, overflows, show_periods, site_position,
}

with test_tabs

// Three times the usual waste, from Monday, November 22 to the Friday.
fn open_season() -> BrowserTab {
  tab = open_periods(street())
  tab.click("Plan the kimchi season")
  tab.type("First day", "2027-11-22")
  enter(tab, "Length", "5")
  enter(tab, "Extra waste each day", "200")
  tab
}

test "the sample gets through the coming season with six extra bins" {
  tab = open_tab("/")
  show_periods(tab)
  tab.click("Plan the kimchi season")
  expect tab.texts(css(".schedule"))
    == ["Put out 6 extra bins on Sat Nov 20, until the pickup on Mon Dec 6."]
  expect notes(tab) == ["With the extra bins, nothing overflows."]
  expect tab.texts(css("#map .extras")) == ["+1", "+2", "+1", "+1", "+1"]
  tab.click("Plan")
  expect tab.count(css("#map .extras")) == 0
}

test "each site's chart counts its extras, through to the pickup after the period" {
  tab = open_season()
  expect tab.texts(css(".site-card h3 > span")) == ["A 3 bins + 2 extra", "B 1 bin + 1 extra"]
  expect tab.texts(css(".site-card h3 small"))[0] == "Peaks at 96% on Tue Nov 23"
  expect tab.texts(css(".site-card:first-child .percent"))
    == ["48", "96", "48", "96", "48", "64", "80"]
  expect tab.texts(css(".site-card:first-child .tick"))
    == ["22", "23", "24", "25", "26", "27", "28"]
}

test "the charts tell usual, missed and extra pickups apart, by shape and in words" {
  tab = open_season()
  for day in [23, 24] { mark_date(tab, 11, day, "No truck") }
  mark_date(tab, 11, 25, "Extra pickup")
  chart = ".site-card:first-child .chart"
  expect tab.texts(css("{chart} .pickup .tick")) == ["22", "26"]
  expect tab.texts(css("{chart} .missed .tick")) == ["24"]
  expect tab.texts(css("{chart} .extra .tick")) == ["25"]
  expect [1, 2, 3, 4].map(
    n => tab.attribute(css("{chart} li:nth-child({n})"), "aria-label") else ""
  )
    == [
      "Mon Nov 22 (usual pickup): 240 kg, 48% full",
      "Tue Nov 23: 480 kg, 96% full",
      "Wed Nov 24 (missed pickup): 720 kg, 144% full",
      "Thu Nov 25 (extra pickup): 240 kg, 48% full",
    ]
}

test "what still overflows is shown with its dates, and with the reason" {
  tab = open_season()
  advice = "To end every overflow, it takes 3 spare bins in all, and a limit of 2 for “Most extras at one site”."
  pickups = "With the spares as they are, 2 more pickups would end every overflow, on Tue Nov 23 and Thu Nov 25."
  enter(tab, "Spare bins to borrow", "2")
  expect notes(tab) == ["Site B overflows.", advice, pickups]
  expect overflows(tab) == [
    "Site B overflows on Tue Nov 23 (by 20 kg) and Thu Nov 25 (by 20 kg). The spare bins have run out.",
  ]
  expect tab.texts(css("#map .overflowing .letter")) == ["B"]
  enter(tab, "Most extras at one site", "1")
  expect notes(tab) == ["Site A overflows.", advice, pickups]
  expect overflows(tab) == [
    "Site A overflows on Tue Nov 23 (by 80 kg) and Thu Nov 25 (by 80 kg). It has as many extras as one site may.",
  ]
  tab.click("Plan")
  expect tab.texts(css("[role=tab]"))[1] == "Busy periods 1"
}

test "the first day follows Undo, ignores a stray year, and the period can be removed" {
  tab = open_season()
  enter(tab, "First day", "2027-12-01")
  expect tab.has_text(css(".schedule"), "on Wed Dec 1, until the pickup on Mon Dec 6.")
  tab.click("Undo")
  expect tab.value("First day") == "2027-11-22"
  tab.type("First day", "0002-11-22")
  tab.focus("Length")
  expect tab.value("First day") == "2027-11-22"
  tab.click("Remove this period")
  tab.click("Remove")
  expect tab.is_visible("Plan the kimchi season")
}

test "the period says who is left out, even if there are no sites at all" {
  var complex = street()
  complex.truck_roads.clear()
  tab = open_with(complex)
  left_out = notes(tab)
  expect left_out[0].starts_with("This plan is incomplete.")
  show_periods(tab)
  tab.click("Plan the kimchi season")
  expect notes(tab) == left_out
}

test "both tabs say that a pin beyond the truck's reach has to be wheeled out" {
  var complex = sample_with([kimchi_season(60)])
  complex.settings.window_clearance = 5
  complex.pins[Spot(50, 21)] = Pin { bins: 5 }
  tab = open_with(complex)
  condition = "Its forecast holds only if someone takes its bins to the truck on each pickup day."
  expect site_position(tab, "D") == "translate(500 210)"
  expect notes(tab)
    == ["Pinned site D is beyond the truck's reach. It stays, but gets no more bins. {condition}"]
  show_periods(tab)
  expect notes(tab) == [
    "Pinned site D is beyond the truck's reach. {condition}",
    "With the extra bins, nothing overflows.",
  ]
}

test "the period gives the spares and the limit that end every overflow" {
  (extra, sites, spares, limit) =
    each((200, "A, B, C, D, E and F", 26, 7), (100, "B, C, E and F", 13, 4))
  tab = open_periods(sample_with([kimchi_season(extra)]))
  expect notes(tab).size == 3
    and notes(tab)[..2] == [
      "Sites {sites} overflow.",
      "To end every overflow, it takes {spares} spare bins in all, and a limit of {limit} for “Most extras at one site”.",
    ]
  expect overflows(tab).all(note => note.starts_with("Site ") and not note.contains("in all"))
  enter(tab, "Spare bins to borrow", "{spares}")
  enter(tab, "Most extras at one site", "{limit}")
  expect notes(tab) == ["With the extra bins, nothing overflows."]
  if extra == 200 {
    expect tab.texts(css("#map .extras")) == ["+5", "+7", "+3", "+4", "+3", "+4"]
  }
}

// B overflows and A doesn't, and it's the other way round for C and D. At some of these widths,
// only one heading of a pair would fit on a line.
test "on paper, each chart lines up with its neighbor's, with or without an overflow" {
  set_time_limit(120s)
  tab = open_periods(sample_with([kimchi_season(100)]))
  expect overflows(tab).map(text => "{text[..6]}") == ["Site B", "Site C", "Site E", "Site F"]
  tab.set_printing(true)
  for width in [640, 718, 1050] {
    tab.resize(width, 1000)
    charts = tab.bounding_boxes(css(".chart")).map(box => (box.y, box.height))
    expect charts.size == 6 and charts.chunks(2).all(pair => pair[0] == pair[1])
  }
}
