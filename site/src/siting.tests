import random
import ./complex { Building, Entrance }
import ./grid { line }

// A footpath along row 5, with a truck road ten meters south of its western end.
fn short_lane() -> Complex {
  Complex {
    footpaths: Set.of(line(Spot(0, 5), Spot(9, 5))),
    truck_roads: Set.of(line(Spot(0, 7), Spot(3, 7))),
  }
}

test "the truck reaches exactly as far as its setting" {
  var complex = short_lane()
  expect allowed_spots(complex) == line(Spot(0, 5), Spot(5, 5))
  complex.settings.truck_reach = 10
  expect allowed_spots(complex) == line(Spot(0, 5), Spot(3, 5))
  complex.settings.truck_reach = 9
  expect allowed_spots(complex).is_empty()
}

test "a site may be exactly the clearance from a window, and no nearer" {
  var complex = short_lane()
  complex.windows.add(Spot(2, 3))
  complex.settings.window_clearance = 10
  expect is_allowed(complex, truck_stops(complex), Spot(2, 5))
  complex.settings.window_clearance = 11
  expect objections(complex, truck_stops(complex), Spot(2, 5)) == [:near_window]
}

test "the truck doesn't reach through a building" {
  var complex = short_lane()
  complex.settings.truck_reach = 30
  complex.truck_roads = Set.of([Spot(2, 9)])
  expect is_allowed(complex, truck_stops(complex), Spot(2, 5))
  complex.buildings.push(Building { name: "101", area: Area.between(Spot(0, 6), Spot(5, 8)) })
  expect objections(complex, truck_stops(complex), Spot(2, 5)) == [:beyond_truck]
}

test "the truck doesn't reach along the wall that two buildings share" {
  // The wall runs north to south, and then west to east.
  (spot, stop, wing, other_wing) = each(
    (
      Spot(2, 5),
      Spot(2, 8),
      Area.between(Spot(0, 6), Spot(2, 7)),
      Area.between(Spot(2, 6), Spot(5, 7)),
    ),
    (
      Spot(5, 2),
      Spot(8, 2),
      Area.between(Spot(6, 2), Spot(7, 5)),
      Area.between(Spot(6, 0), Spot(7, 2)),
    ),
  )

  var complex = Complex { footpaths: Set.of([spot]), truck_roads: Set.of([stop]) }
  complex.buildings.push(Building { name: "101", area: wing })
  expect is_allowed(complex, truck_stops(complex), spot)
  complex.buildings.push(Building { name: "102", area: other_wing })
  expect objections(complex, truck_stops(complex), spot) == [:beyond_truck]
}

test "the truck doesn't reach between two buildings that meet at a corner" {
  // They meet at (4, 4). The line crosses that on a slant, and then runs along their walls.
  (spot, stop) = each((Spot(5, 3), Spot(3, 5)), (Spot(4, 1), Spot(4, 7)), (Spot(7, 4), Spot(1, 4)))
  var complex = Complex { footpaths: Set.of([spot]), truck_roads: Set.of([stop]) }
  complex.settings.truck_reach = 30
  complex.buildings.push(Building { name: "101", area: Area.between(Spot(2, 2), Spot(4, 4)) })
  expect is_allowed(complex, truck_stops(complex), spot)
  complex.buildings.push(Building { name: "102", area: Area.between(Spot(4, 4), Spot(6, 6)) })
  expect objections(complex, truck_stops(complex), spot) == [:beyond_truck]
}

// The squares between the spots are named by their north-west corners.
fn is_open(complex: Complex, x: Int, y: Int) -> Bool {
  0 <= x < 8 and 0 <= y < 8 and not complex.buildings.any(building => {
    building.area.west <= x < building.area.east and building.area.north <= y < building.area.south
  })
}

fn squares_around(spot: Spot) -> List<(Int, Int)> {
  [(spot.x - 1, spot.y - 1), (spot.x, spot.y - 1), (spot.x - 1, spot.y), (spot.x, spot.y)]
}

// Whether a bin can get there by any way at all, going from side to side of the open squares.
fn can_wheel(complex: Complex, from: Spot, to: Spot) -> Bool {
  var waiting = squares_around(from), seen = Set<(Int, Int)>()
  while waiting.pop() is some((x, y)) {
    if seen.has((x, y)) or not is_open(complex, x, y) { continue }
    seen.add((x, y))
    waiting.extend([(x - 1, y), (x + 1, y), (x, y - 1), (x, y + 1)])
  }

  squares_around(to).any(square => seen.has(square))
}

test "no site is allowed where buildings shut it off from the truck" (seed: u32) {
  var dice = random.new(seed)
  stop = Spot(dice.between(1, 7), dice.between(1, 7))
  var complex = Complex { truck_roads: Set.of([stop]) }
  complex.settings.truck_reach = 100
  for y in 1..8 { complex.footpaths.extend(line(Spot(1, y), Spot(7, y))) }
  for _ in 0..dice.between(6, 12) {
    corner = Spot(dice.below(8), dice.below(8))
    (width, depth) = if dice.chance(0.5) {
      (dice.between(1, 4), 1)
    } else {
      (1, dice.between(1, 4))
    }

    area = Area.between(corner, Spot(corner.x + width, corner.y + depth))
    complex.buildings.push(Building { name: "", area })
  }

  expect allowed_spots(complex).all(spot => can_wheel(complex, spot, stop))
}

test "a site needs a free piece of footpath" {
  var complex = short_lane()
  complex.truck_roads.add(Spot(0, 5))
  complex.entrances[Spot(1, 5)] = Entrance { name: "A", households: 1 }
  complex.buildings.push(Building { name: "101", area: Area.between(Spot(2, 2), Spot(3, 5)) })
  complex.no_bin_areas.push(Area.between(Spot(4, 5), Spot(4, 5)))
  expect allowed_spots(complex) == [Spot(5, 5)]
  expect objections(complex, truck_stops(complex), Spot(4, 5)) == [:ruled_out]
  expect objections(complex, truck_stops(complex), Spot(1, 6)) == [:off_footpath]
}

test "no site stands on road that's cut off" {
  var complex = short_lane()
  complex.truck_roads.add(Spot(2, 5))
  expect objections(complex, truck_stops(complex), Spot(2, 5)) == [:in_the_way]
}
