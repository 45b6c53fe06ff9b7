// No claim covers a view, so these read the plan back from the page, and compare it with the model.
import test_tabs { BrowserTab, css }
import ./complex { Complex, Pin }
import ./generated_complexes { busy }
import ./grid { Spot }
import ./model { extras_at, period_of, period_warnings, summary_of, week_of, week_warnings }
import ./outlook { Outlook }
import ./report { Problem, problems }
import ./search { best_plan }
import ./page_steps { notes, open_periods, open_with, site_position }
import ./words { letter }

with test_tabs

// The first drawings in which some sites overflow and some don't, even with the period's extras.
fn troubled(count: Int) -> List<Complex> {
  var found = List<Complex>(), seed: u32 = 0
  while found.size < count {
    complex = busy(seed)
    seed += 1
    period = complex.periods.by_id.get(0) else continue
    sites = best_plan(complex).sites
    if 2 <= week_warnings(complex, sites).size < sites.size
        and 2 <= period_warnings(complex, period, sites).size < sites.size
        and extras_at(complex, period, sites, period.spare_bins).sum() > 0 {
      found.push(complex)
    }
  }

  found
}

fn overflow_notes(tab: BrowserTab) -> List<Text> {
  notes(tab).filter(note => note.starts_with("Site"))
}

// Checks a site's chart, and whether the map marks it.
fn check_fill(tab: BrowserTab, position: Int, evenings: [Int], capacity: Int) {
  card = ".site-card:nth-child({position + 1})"
  percents = evenings.map(grams => (grams * 100 + capacity - 1) / capacity)
  expect tab.count(css("{card} .chart li")) == evenings.size
  for i, percent in percents {
    bar = "{card} .chart li:nth-child({i + 1})"
    expect (tab.attribute(css(bar), "aria-label") else "").ends_with(", {percent}% full")
    expect (tab.count(css("{bar}.over")) == 1) == (evenings[i] > capacity)
  }

  is_marked = tab.texts(css("#map .overflowing .letter")).has(letter(position))
  expect is_marked == evenings.any(grams => grams > capacity)
}

test "the Plan tab and the map show every site where it is, and every overflow" {
  set_time_limit(120s)
  complex = troubled(3)[each(0..3)]
  sites = best_plan(complex).sites
  tab = open_with(complex)
  warnings = week_warnings(complex, sites)
  expect overflow_notes(tab) == warnings
  expect tab.texts(css(".site-card .overflow")) == warnings.map(warning => {
    "Overflows {warning["Site A overflows every ".size..warning.size - 1]}"
  })

  for i, site in sites {
    expect site_position(tab, letter(i)) == "translate({site.spot.x * 10} {site.spot.y * 10})"
    capacity = site.bins * complex.settings.bin_kilograms * 1000
    check_fill(tab, i, week_of(complex.settings, site.daily_grams), capacity)
  }
}

test "the period's tab and the map show every extra, and every overflow" {
  set_time_limit(120s)
  complex = troubled(3)[each(0..3)]
  period = complex.periods.by_id[0]
  sites = best_plan(complex).sites
  extras = extras_at(complex, period, sites, period.spare_bins)
  tab = open_periods(complex)
  warnings = period_warnings(complex, period, sites)
  expect overflow_notes(tab) == summary_of(warnings)
  expect tab.texts(css("#map .extras")) == extras.filter(n => n > 0).map(n => "+{n}")
  for i, site in sites {
    capacity = (site.bins + extras[i]) * complex.settings.bin_kilograms * 1000
    expect tab.texts(css(".site-card:nth-child({i + 1}) .overflow"))
      == warnings.filter(warning => warning.starts_with("Site {letter(i)} "))
    check_fill(tab, i, period_of(complex.settings, period, site), capacity)
  }
}

test "the Entrances tab gives each entrance the plan's site and walk" {
  set_time_limit(120s)
  complex = troubled(3)[each(0..3)]
  plan = best_plan(complex)
  tab = open_with(complex)
  tab.click("Entrances")
  for door, entrance in complex.entrances {
    row = tab.texts(css("tbody tr", showing: entrance.name))[0]
    ending = if plan.trips.get(door) is some(trip) {
      "{letter(plan.sites.count(site => site.spot.rank() < trip.site.rank()))} {trip.meters} m"
    } else {
      "None"
    }

    expect row == "{entrance.name} {ending}"
  }
}

// A tab lists all of its problems, and its badge counts them, with one for each site that
// overflows. Advice isn't one.
fn check_warnings(tab: BrowserTab, tab_number: Int, expected: [Problem]) {
  button = "[role=tab]:nth-child({tab_number})"
  tab.click(css(button))
  expect tab.texts(css(".verdict .note:not(.success)")) == expected.map(problem => problem.text)
  count = tab.count(css(".verdict .note:is(.danger, .warning)"))
    - overflow_notes(tab).size
    + tab.count(css("#map .overflowing"))
  expect tab.texts(css("{button} .badge")).join("") == if count == 0 { "" } else { "{count}" }
}

test "every warning is shown, whatever the drawing still lacks" {
  set_time_limit(120s)
  var complex = copy troubled(1)[0]
  complex.pins[Spot(1, 0)] = Pin { bins: 1 }
  complex.windows.add(Spot(1, 0))
  if each(true, false) { complex.entrances.clear() }
  if each(true, false) { complex.pins.clear() }
  match each("footpaths", "truck roads", "nothing") {
    "footpaths" => complex.footpaths.clear()
    "truck roads" => complex.truck_roads.clear()
    else => {}
  }

  period = complex.periods.by_id[0]
  plan = best_plan(complex)
  tab = open_with(complex)
  check_warnings(tab, 1, problems(complex, plan))
  check_warnings(tab, 2, Outlook(complex, period, plan).problems)
}

test "every warning can still be seen on a phone, and on paper" {
  complex = troubled(1)[0]
  tab = open_with(complex)
  if each(true, false) { tab.resize(360, 740) } else { tab.set_printing(true) }
  expect week_warnings(complex, best_plan(complex).sites).all(warning => tab.is_visible(warning))
}

test "a period's dates and amounts can still be seen on a phone, and on paper" {
  complex = troubled(1)[0]
  tab = open_periods(complex)
  if each(true, false) { tab.resize(360, 740) } else { tab.set_printing(true) }
  warnings = period_warnings(complex, complex.periods.by_id[0], best_plan(complex).sites)
  expect warnings.all(warning => tab.is_visible(warning))
}
