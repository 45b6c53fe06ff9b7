import ./complex { Entrance, Pin, Settings }
import ./grid { line }
import ./example_complexes { street }
import ./report { problems }
import ./sample { sample }

fn columns_chosen(complex: Complex) -> List<Int> {
  best_plan(complex).sites.map(site => Int(site.spot.x))
}

test "the search takes the fewest sites that meet the walking goal, and then the least walking" {
  var complex = street()
  complex.settings.walk_goal = 200
  expect columns_chosen(complex) == [10]
  complex.settings.walk_goal = 100
  expect columns_chosen(complex) == [21]
  complex.settings.walk_goal = 70
  expect columns_chosen(complex) == [10, 40]
  complex.settings.walk_goal = 5
  expect columns_chosen(complex) == [10, 16, 40]
}

test "the search adds a site rather than let one overflow, but keeps to the limit on sites" {
  var complex = street()
  (complex.settings.walk_goal, complex.settings.most_bins) = (200, 2)
  expect columns_chosen(complex) == [10, 16]
  complex.settings.most_sites = 1
  expect columns_chosen(complex) == [10]
}

test "the search drops a site that later ones have made needless" {
  var complex = Complex { ..street(), entrances: Map() }
  for x in [36, 26, 14, 22] {
    complex.entrances[Spot(x, 9)] = Entrance { name: "{x}", households: 10 }
  }

  // Adding one site at a time takes three to meet this goal, but one for each pair will do.
  complex.settings.walk_goal = 30
  [west, east] = columns_chosen(complex) else panic("there should be two sites")
  expect 17 <= west <= 19 and east == 31
}

test "the search plans around a pin" {
  var complex = street()
  complex.pins[Spot(13, 10)] = Pin { bins: 1 }
  expect columns_chosen(complex) == [13, 40]
}

test "a site that's over the limit is placed as well as any other" {
  var complex = street()
  (complex.settings.most_sites, complex.settings.walk_goal) = (1, 100)
  complex.footpaths.extend(line(Spot(10, 14), Spot(14, 14)))
  complex.entrances[Spot(12, 15)] = Entrance { name: "Annex", households: 7 }
  complex.pins[Spot(12, 14)] = Pin { bins: 1 }

  // The annex's pin uses up the limit. From column 10, East would walk 155 m.
  expect columns_chosen(complex) == [21, 12]
}

test "a retry moves away from the spots that were passed over, and still meets the goal" {
  expect columns_chosen(Complex { ..street(), passed_over: [Spot(10, 10), Spot(40, 10)] })
    == [13, 37]
}

test "the search proposes nothing without entrances, or without a truck road" {
  expect columns_chosen(Complex { ..street(), entrances: Map() }).is_empty()
  expect columns_chosen(Complex { ..street(), truck_roads: Set() }).is_empty()
}

test "the search adds three sites at once, where one or two would only overflow more" {
  var complex = Complex {
    footpaths: Set.of(line(Spot(10, 10), Spot(18, 10)) + line(Spot(14, 10), Spot(14, 22))),
    truck_roads: Set.of(line(Spot(0, 12), Spot(20, 12)) + line(Spot(16, 12), Spot(16, 22))),
    settings: Settings { most_bins: 2 },
  }

  for x in [10, 14, 18] {
    complex.entrances[Spot(x, 9)] = Entrance { name: "{x}", households: 100 }
  }

  complex.pins[Spot(14, 22)] = Pin { bins: 5 }
  plan = best_plan(complex)
  expect plan.sites.map(site => site.spot)
    == [Spot(10, 10), Spot(14, 10), Spot(18, 10), Spot(14, 22)]
  expect plan.sites[..3].all(site => site.bins == 2 and site.week.evenings[6].grams == 187_000)
  expect problems(complex, plan).is_empty()
}

test "the search moves several sites at once, where that saves a long walk" {
  var complex = sample()
  complex.settings.household_grams = 850
  plan = best_plan(complex)
  expect problems(complex, plan).is_empty() and plan.sites.size <= 7
}
