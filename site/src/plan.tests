import ./calendar { weekday }
import ./complex { Entrance, Pin }
import ./grid { line }
import ./example_complexes { street }

fn plan_with(complex: Complex, proposed: [Spot]) -> Plan {
  Plan(complex, Survey(complex), proposed)
}

fn figures(plan: Plan) -> List<(Int, Int, Int, Int)> {
  plan.sites.map(site => (Int(site.spot.x), site.households, site.daily_grams, Int(site.bins)))
}

test "each site is sized for the entrances that are nearest to it" {
  plan = plan_with(street(), [Spot(38, 10), Spot(12, 10)])
  expect figures(plan) == [(12, 80, 80_000, 3), (38, 10, 20_000, 1)]
  expect plan.trips.values().map(trip => trip.meters) == [15, 25, 15]
}

test "an entrance goes to its nearest site even when that overflows and another has room" {
  var complex = street()
  complex.pins[Spot(12, 10)] = Pin { bins: 2, has_room: false }
  complex.pins[Spot(21, 10)] = Pin { bins: 5 }
  plan = plan_with(complex, [])
  expect figures(plan) == [(12, 80, 80_000, 2), (21, 10, 20_000, 5)]
  expect plan.sites[0].week.overflows().map(evening => weekday(evening.day)) == [:sunday]
}

test "an entrance that's midway between two sites is counted once, at the western one" {
  plan = plan_with(street(), [Spot(18, 10), Spot(14, 10), Spot(18, 10)])
  expect figures(plan) == [(14, 80, 80_000, 3), (18, 10, 20_000, 1)]
}

test "a lower fill goal takes more bins, up to the most that a site may have" {
  var complex = street()
  expect plan_with(complex, [Spot(12, 10)]).sites[0].bins == 3
  complex.settings.fill_goal = 99
  expect plan_with(complex, [Spot(12, 10)]).sites[0].bins == 4
  complex.settings.fill_goal = 10
  expect plan_with(complex, [Spot(12, 10)]).sites[0].bins == 5
}

test "a proposal by a window is dropped, and a pin there stays but doesn't grow" {
  var complex = street()
  complex.windows.add(Spot(12, 9))
  expect figures(plan_with(complex, [Spot(12, 10), Spot(30, 10)])) == [(30, 90, 100_000, 3)]
  complex.pins[Spot(12, 10)] = Pin { bins: 1 }
  expect figures(plan_with(complex, [])) == [(12, 90, 100_000, 1)]
}

test "an entrance on a footpath of its own gets a site there, unless none is allowed" {
  var complex = street()
  complex.footpaths.extend(line(Spot(20, 15), Spot(20, 19)))
  complex.entrances[Spot(20, 20)] = Entrance { name: "Annex", households: 7 }
  expect figures(plan_with(complex, [Spot(12, 10)])) == [(12, 90, 100_000, 3), (20, 7, 7000, 1)]
  complex.settings.truck_reach = 10
  expect not plan_with(complex, [Spot(12, 10)]).trips.has(Spot(20, 20))
}

expect plan_with(Complex {}, [Spot(1, 1)]).sites.is_empty()
