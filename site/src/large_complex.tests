// A complex that fills the map, to check that the page stays usable at that size.
import test_tabs { css }
import time
import ./complex { Complex, Entrance, Period, Settings }
import ./grid { Spot, columns, line, rows }
import ./example_complexes { in_2027 }
import ./page_steps { enter, notes, open_periods, open_with }

// Ten streets of twelve entrances each, joined by six lanes.
fn crowded() -> Complex {
  var complex = Complex {
    settings: Settings { most_sites: 26, walk_goal: 45, window_clearance: 6 },
  }

  for x in 4..columns by 10 {
    complex.footpaths.extend(line(Spot(x, 0), Spot(x, rows - 1)))
  }

  complex.truck_roads.extend(line(Spot(0, 3), Spot(0, rows - 1)))
  for y in 0..rows by 4 {
    complex.footpaths.extend(line(Spot(0, y + 1), Spot(columns - 1, y + 1)))
    complex.truck_roads.extend(line(Spot(0, y + 3), Spot(columns - 1, y + 3)))
    for x in 2..columns by 5 {
      complex.entrances[Spot(x, y)] = Entrance { name: "{y}-{x}", households: 20 + (x + y) % 21 }
      complex.windows.add(Spot(x + 1, y))
    }
  }

  complex
}

test "120 entrances all get a site, and none overflows" with test_tabs {
  set_time_limit(120s)
  tab = open_with(crowded())
  expect tab.count(css("#map .route")) == 120 and tab.count(css("#map .overflowing")) == 0
  tab.click("Try another layout")
  expect tab.count(css("#map .route")) == 120 and tab.count(css("#map .overflowing")) == 0
}

// Eight of the longest periods, in which the weekly truck never comes.
fn with_most_periods(complex: Complex) -> Complex {
  var busy = complex
  var period = Period {
    start: in_2027(1, 5),
    days: 42,
    extra: 1000,
    spare_bins: 500,
    most_at_a_site: 20,
  }

  busy.settings.pickups = [:monday]
  for day in in_2027(1, 1).through(time.Date { year: 2028, month: 3, day: 1 }) {
    if day.weekday() == 1 { period.marks[day] = :no_truck }
  }

  for _ in 0..8 { _ = busy.periods.add(period) }
  busy
}

test "eight of the longest periods can be marked and booked with 120 entrances" with test_tabs {
  set_time_limit(120s)
  tab = open_periods(with_most_periods(crowded()))
  expect tab.count(css(".periods .badge")) == 8 and tab.count(css(".span button")) == 48
  tab.click(css(".panel .primary"))
  expect tab.count(css(".periods .badge")) == 7 and tab.count(css("#map .overflowing")) == 0
}

test "120 entrances whose footpaths aren't joined yet each get a site" with test_tabs {
  set_time_limit(120s)
  var complex = crowded()
  complex.footpaths = Set.of(complex.entrances.keys().map(door => Spot(door.x - 1, door.y + 1)))
  expect open_with(complex).count(css("#map .site")) == 120
}

test "120 sites can be kept, all left out, and brought back" with test_tabs {
  set_time_limit(120s)
  var complex = crowded()
  complex.footpaths = Set.of(complex.entrances.keys().map(door => Spot(door.x - 1, door.y + 1)))
  tab = open_with(complex)
  tab.click("Keep these sites")
  expect notes(tab)
    == ["These 120 sites stay because they're kept, which is over your limit of 26."]
  tab.click("Settings")
  enter(tab, "Distance from a truck road, at most", "1")
  expect tab.count(css("#map .site")) == 0 and tab.count(css("#map .left-out")) == 120
  enter(tab, "Distance from a truck road, at most", "15")
  expect tab.count(css("#map .site")) == 120 and tab.count(css("#map .left-out")) == 0
}
