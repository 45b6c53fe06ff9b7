import random
import test_tabs { BrowserTab, css }
import ./example_complexes { street }
import ./sample { sample }
import ./scoring { Cost, cost_of }
import ./page_steps { click_spot, enter, notes, open_with, saved_in, site_position, totals }
import ./words { letter }

with test_tabs

test "a pinned site stays through a retry, while the others move" {
  tab = open_with(street())
  tab.click("Pin site A")
  expect tab.texts(css(".wired")) == ["3 wired, 0 new"] and tab.count(css("#map .plug")) == 1
  tab.click("Try another layout")
  expect site_position(tab, "A") == "translate(100 100)"
  expect site_position(tab, "B") == "translate(370 100)"
  tab.click("Back to the first")
  expect site_position(tab, "B") == "translate(400 100)"
  tab.click("Unpin site A")
  expect tab.count(css(".wired")) == 0 and tab.count(css("#map .plug")) == 0
}

test "pinning a site of a good plan leaves it a good plan" {
  set_time_limit(120s)
  (grams, most_sites, site) = each((1000, 8, 1), (650, 6, 2))
  var complex = sample()
  (complex.settings.household_grams, complex.settings.most_sites) = (grams, most_sites)
  tab = open_with(complex)
  all_well = notes(tab)
  expect all_well[0].starts_with("All 898 households can walk")
  if each(true, false) {
    tab.click("Pin site {letter(site)}")
  } else {
    spot = best_plan(complex).sites[site].spot
    tab.click("Pin")
    click_spot(tab, spot.x, spot.y)
  }

  expect notes(tab) == all_well
  tab.reload()
  expect notes(tab) == all_well and tab.count(css("#map .plug")) == 1
}

// A retry may trade the total walk for being different, so this leaves those two out.
fn trouble(complex: Complex, plan: Plan) -> Cost {
  Cost { ..cost_of(complex, plan), repeats: 0, walking: 0 }
}

test "pinning or unpinning a site where it stands never makes the plan worse" {
  set_time_limit(120s)
  var dice = random.new(each(0..8)), complex = sample()
  complex.settings.household_grams = dice.between(700, 1100)
  complex.settings.most_sites = dice.between(5, 8)
  tab = open_with(complex)
  if dice.chance(0.3) { tab.click("Try another layout") }
  complex = saved_in(tab)
  var plan = best_plan(complex)
  for _ in 0..5 {
    before = trouble(complex, plan)
    position = dice.below(plan.sites.size)
    was_pinned = complex.pins.has(plan.sites[position].spot)
    tab.click(
      if was_pinned { "Unpin site {letter(position)}" } else { "Pin site {letter(position)}" }
    )
    complex = saved_in(tab)
    plan = best_plan(complex)
    expect trouble(complex, plan) <= before
  }
}

test "a retry says so when there's nothing else to offer" {
  var complex = street()
  complex.settings.walk_goal = 5
  tab = open_with(complex)
  tab.click("Try another layout")
  expect tab.has_text(css(".toast"), "No other layout was found") and tab.is_disabled("Undo")
}

test "a pin gets new bins beside its wired ones, unless it has no room" {
  var complex = street()
  complex.settings.most_sites = 2
  tab = open_with(complex)
  tab.click("Pin site B")
  tab.click("Pin")
  click_spot(tab, 13, 10)
  expect tab.texts(css(".wired")) == ["1 wired, 2 new", "1 wired, 0 new"]
  expect tab.count(css(".advice")) == 0
  enter(tab, "Wired bins", "2")
  tab.click("Room for more")
  expect totals(tab)[..2] == ["2", "3"]
  expect notes(tab) == ["Site A overflows every Sunday (by 40 kg)."]
  expect tab.texts(css(".site-card .overflow")) == ["Overflows Sunday (by 40 kg)"]
  expect tab.count(css(".advice")) == 1
}

test "a window that's drawn beside a pin is reported, and the pin stops growing" {
  tab = open_with(street())
  tab.click("Pin")
  click_spot(tab, 13, 10)
  tab.click("Windows")
  click_spot(tab, 13, 8)
  expect notes(tab).has("Pinned site B is too close to a window. It stays, but gets no more bins.")
  expect tab.texts(css(".wired")) == ["1 wired, 0 new"]
}

test "a misplaced pin is reported before there are any entrances" {
  tab = open_with(Complex { ..street(), entrances: Map(), truck_roads: Set() })
  expect notes(tab).is_empty()
  tab.click("Pin")
  click_spot(tab, 13, 10)
  expect notes(tab) == [
    "Pinned site A is beyond the truck's reach. It stays, but gets no more bins. Its forecast holds only if someone takes its bins to the truck on each pickup day.",
  ]
}
