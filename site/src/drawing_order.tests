// The order in which things were drawn never matters.
import json
import random { Rng }
import test_tabs { BrowserTab, css, open_tab }
import ./complex { Complex, Pin, Settings }
import ./generated_complexes { Sketch, busy, drawn, edited_since_keeping }
import ./grid { Spot, line }
import ./outlook { Outlook }
import ./report { problems }
import ./sample { sample }
import ./search { best_plan }
import ./siting { allowed_spots }
import ./page_steps { click_spot, enter, open_file, open_with, places, totals }

// The sample, with figures for which the search has a hard time.
fn heavy_sample() -> Complex {
  Complex { ..sample(), settings: Settings { household_grams: 1050, window_clearance: 10 } }
}

fn shown(tab: BrowserTab) -> List<Text> {
  places(tab) + tab.texts(css(".totals, .verdict, .site-card"))
}

test "an entrance that's erased and put back leaves the plan as it was saved" with test_tabs {
  tab = open_with(heavy_sample())
  saved = shown(tab)
  expect totals(tab)[..2] == ["8", "37"] and totals(tab)[3] == "180 m"
  expect tab.count(css("#map .overflowing")) == 0
  tab.click("Save")

  tab.click("Erase")
  click_spot(tab, 4, 6)
  expect tab.count(css("#map .entrance")) == 23
  tab.click("Entrance")
  click_spot(tab, 4, 6)
  enter(tab, "Households", "40")
  expect shown(tab) == saved
  open_file(tab, tab.downloads()[0].body)
  tab.click("Replace")
  expect shown(tab) == saved
  tab.reload()
  expect shown(tab) == saved
}

test "a file that lists its entrances in reverse opens with the same plan" with test_tabs {
  var reversed = heavy_sample()
  doors = reversed.entrances.keys().reversed()
  reversed.entrances = Map.of(doors, door => (door, sample().entrances[door]))
  tab = open_tab("/")
  open_file(tab, "\{\"bin_sites_complex\":{json.encode(reversed)}}".bytes)
  expect shown(tab) == shown(open_with(heavy_sample()))
}

fn mixed<T: Copy>(edit dice: Rng, items: [T]) -> List<T> {
  var list = items.list()
  dice.shuffle(edit list)
  list
}

// Every field is named, so that a new one has to be thought about here.
fn redrawn(complex: Complex, seed: u32) -> Complex {
  var dice = random.new(seed)
  Complex {
    name,
    buildings,
    no_bin_areas,
    footpaths,
    truck_roads,
    gates,
    windows,
    entrances,
    pins,
    settings,
    periods,
    passed_over,
    remembered_layout,
    kept_sites,
  } = complex

  Complex {
    name,
    buildings: mixed(edit dice, buildings),
    no_bin_areas: mixed(edit dice, no_bin_areas),
    footpaths: Set.of(mixed(edit dice, footpaths.keys())),
    truck_roads: Set.of(mixed(edit dice, truck_roads.keys())),
    gates: Set.of(mixed(edit dice, gates.keys())),
    windows: Set.of(mixed(edit dice, windows.keys())),
    entrances: Map.of(mixed(edit dice, entrances.keys()), door => (door, entrances[door])),
    pins: Map.of(mixed(edit dice, pins.keys()), spot => (spot, pins[spot])),
    settings,
    periods,
    passed_over,
    remembered_layout,
    kept_sites: kept_sites.map(spots => Set.of(mixed(edit dice, spots.keys()))),
  }
}

fn check_any_order(complex: Complex, seed: u32) {
  other = redrawn(complex, seed)
  (plan, other_plan) = (best_plan(complex), best_plan(other))
  expect other_plan == plan
  expect problems(other, other_plan) == problems(complex, plan)
  for _, period in complex.periods.by_id {
    expect Outlook(other, period, other_plan) == Outlook(complex, period, plan)
  }
}

test "a drawing gets the same plan and warnings in any order" (sketch: Sketch, seed: u32) {
  check_any_order(drawn(sketch), seed)
}

test "a busy drawing gets the same plan and warnings in any order" (seed: u32) {
  check_any_order(busy(seed), seed)
}

test "a drawing that's edited after its sites were kept gets the same plan in any order" (
  seed: u32,
) {
  check_any_order(edited_since_keeping(seed), seed)
}

test "a drawing whose kept sites are all gone gets the same stopgaps in any order" (seed: u32) {
  check_any_order(Complex { ..busy(seed), pins: Map(), kept_sites: Set() }, seed)
}

test "the sample gets the same plan in any order, with figures that make the search work hard" {
  set_time_limit(120s)
  seed = u32(each(0..20))
  var dice = random.new(seed), complex = heavy_sample()
  complex.settings.household_grams = dice.between(950, 1200)
  complex.settings.walk_goal = dice.between(50, 100)
  for spot in dice.sample(allowed_spots(complex), dice.below(3)) {
    complex.pins[spot] = Pin { bins: 2 }
  }

  complex.passed_over = dice.sample(allowed_spots(complex), dice.below(3))
  check_any_order(complex, seed)
}

test "a drawing with more allowed spots than the search tries gets the same plan in any order" {
  set_time_limit(120s)
  var complex = heavy_sample()
  (complex.settings.window_clearance, complex.settings.truck_reach) = (5, 100)
  for y in [9, 10, 12, 13, 22, 23, 35, 36] {
    complex.footpaths.extend(line(Spot(0, y), Spot(59, y)))
  }

  expect allowed_spots(complex).size > 500
  check_any_order(complex, u32(each(0..4)))
}

// The map's markers, a site's details, and the table where its rows tie.
fn lists_of_entrances(complex: Complex) -> List<Text> {
  tab = open_with(complex)
  tab.click("Select site A")
  tab.click("Entrances")
  tab.click(css("th button", showing: "Grams"))
  tab.texts(css("#map .entrance, .inspector .about, tbody tr"))
}

test "the page lists the entrances alike in any order" with test_tabs {
  expect lists_of_entrances(redrawn(sample(), 1)) == lists_of_entrances(sample())
}
