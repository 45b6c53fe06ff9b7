// What each drawing tool does to a complex. map.tests tries the tools on the page.
import ./example_complexes { street }

const block = Area.between(Spot(20, 5), Spot(30, 9))

test "buildings and entrances get the first names that are free" {
  var complex = street()
  expect add_building(edit complex, block) and add_building(edit complex, block)
  expect add_building(edit complex, Area.between(Spot(0, 0), Spot(1, 1)))
  expect not add_building(edit complex, Area.between(Spot(0, 3), Spot(9, 3)))
  expect complex.buildings.map(building => building.name) == ["101", "102"]

  for door in [Spot(22, 9), Spot(24, 9), Spot(24, 9), Spot(35, 9)] {
    add_entrance(edit complex, door)
  }

  expect complex.entrances.values()[3..].map(entrance => entrance.name)
    == ["101-1", "101-2", "Door 1"]
}

test "a pin snaps to the footpath beside it, and keeps its bins if it's pinned again" {
  var complex = street()
  expect add_pin(edit complex, Spot(20, 11)) == Spot(20, 10)
  complex.pins[Spot(20, 10)].bins = 3
  expect add_pin(edit complex, Spot(20, 10)) == Spot(20, 10)
    and complex.pins[Spot(20, 10)].bins == 3
  expect add_pin(edit complex, Spot(20, 12)) is none
}

test "each click of the eraser takes away one thing" {
  var complex = street()
  crossing = Spot(20, 12)
  complex.footpaths.add(crossing)
  complex.pins[crossing] = Pin { bins: 1 }
  erase_top(edit complex, crossing)
  expect complex.pins.is_empty() and complex.footpaths.has(crossing)
  erase_top(edit complex, crossing)
  expect complex == street()
  erase_top(edit complex, crossing)
  expect not complex.truck_roads.has(crossing)
}

test "a box erases what's inside it, but not a building that it only overlaps" {
  var complex = street()
  _ = add_building(edit complex, block)
  erase_inside(edit complex, Area.between(Spot(16, 8), Spot(25, 10)))
  expect complex.entrances.size == 2
    and complex.footpaths.size == 21
    and complex.buildings.size == 1
  erase_inside(edit complex, block)
  expect complex.buildings.is_empty() and complex.truck_roads.size == 31
}

test "the eraser takes a gate before its road, and a box takes both" {
  var complex = street()
  expect add_gate(edit complex, Spot(20, 12)) and not add_gate(edit complex, Spot(20, 13))
  erase_top(edit complex, Spot(20, 12))
  expect complex == street()
  expect add_gate(edit complex, Spot(20, 12)) and add_gate(edit complex, Spot(30, 12))
  erase_inside(edit complex, Area.between(Spot(19, 12), Spot(21, 12)))
  expect complex.gates.keys() == [Spot(30, 12)]
}
