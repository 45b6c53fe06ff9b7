import ./complex { Building, Entrance }
import ./grid { line }

// A footpath along row 5, with a truck road ten meters south of its western end.
fn street() -> Complex {
  Complex {
    footpaths: Set.of(line(Spot(0, 5), Spot(9, 5))),
    truck_roads: Set.of(line(Spot(0, 7), Spot(3, 7))),
  }
}

test "the truck reaches exactly as far as its setting" {
  var complex = street()
  expect allowed_spots(complex) == line(Spot(0, 5), Spot(5, 5))
  complex.settings.truck_reach = 10
  expect allowed_spots(complex) == line(Spot(0, 5), Spot(3, 5))
  complex.settings.truck_reach = 9
  expect allowed_spots(complex).is_empty()
}

test "a site may be exactly the clearance from a window, and no nearer" {
  var complex = street()
  complex.windows.add(Spot(2, 3))
  complex.settings.window_clearance = 10
  expect is_allowed(complex, Spot(2, 5))
  complex.settings.window_clearance = 11
  expect objections(complex, Spot(2, 5)) == [:near_window]
}

test "the truck doesn't reach through a building" {
  var complex = street()
  complex.settings.truck_reach = 30
  complex.truck_roads = Set.of([Spot(2, 9)])
  expect is_allowed(complex, Spot(2, 5))
  complex.buildings.push(Building { name: "101", area: Area.between(Spot(0, 6), Spot(5, 8)) })
  expect objections(complex, Spot(2, 5)) == [:beyond_truck]
}

test "the truck doesn't reach along the wall that two buildings share" {
  // The wall runs north to south, and then west to east.
  (spot, stop, wing, other_wing) = each(
    (
      Spot(2, 5),
      Spot(2, 8),
      Area.between(Spot(0, 6), Spot(2, 7)),
      Area.between(Spot(2, 6), Spot(5, 7)),
    ),
    (
      Spot(5, 2),
      Spot(8, 2),
      Area.between(Spot(6, 2), Spot(7, 5)),
      Area.between(Spot(6, 0), Spot(7, 2)),
    ),
  )

  var complex = Complex { footpaths: Set.of([spot]), truck_roads: Set.of([stop]) }
  complex.buildings.push(Building { name: "101", area: wing })
  expect is_allowed(complex, spot)
  complex.buildings.push(Building { name: "102", area: other_wing })
  expect objections(complex, spot) == [:beyond_truck]
}

test "the truck doesn't reach between two buildings that meet at a corner" {
  // They meet at (4, 4). The line crosses that on a slant, and then runs along their walls.
  (spot, stop) = each((Spot(5, 3), Spot(3, 5)), (Spot(4, 1), Spot(4, 7)), (Spot(7, 4), Spot(1, 4)))
  var complex = Complex { footpaths: Set.of([spot]), truck_roads: Set.of([stop]) }
  complex.settings.truck_reach = 30
  complex.buildings.push(Building { name: "101", area: Area.between(Spot(2, 2), Spot(4, 4)) })
  expect is_allowed(complex, spot)
  complex.buildings.push(Building { name: "102", area: Area.between(Spot(4, 4), Spot(6, 6)) })
  expect objections(complex, spot) == [:beyond_truck]
}

test "a site needs a free piece of footpath" {
  var complex = street()
  complex.truck_roads.add(Spot(0, 5))
  complex.entrances[Spot(1, 5)] = Entrance { name: "A", households: 1 }
  complex.buildings.push(Building { name: "101", area: Area.between(Spot(2, 2), Spot(3, 5)) })
  complex.no_bin_areas.push(Area.between(Spot(4, 5), Spot(4, 5)))
  expect allowed_spots(complex) == [Spot(5, 5)]
  expect objections(complex, Spot(4, 5)) == [:ruled_out]
  expect objections(complex, Spot(1, 6)) == [:off_footpath]
}
