// The changes that the drawing tools make to a complex.
import ./complex { Building, Complex, Entrance, Households, Pin }
import ./grid { Area, Spot }

const first_building_number = 101
const usual_households: Households = 30

// Returns false if the area is only a line or a spot.
pub fn add_building(edit complex: Complex, area: Area) -> Bool {
  if area.west == area.east or area.north == area.south { return false }
  if complex.buildings.any(building => building.area == area) { return true }
  name = unused_name("", first_building_number, complex.buildings.map(building => building.name))
  complex.buildings.push(Building { name, area })
  true
}

// A new entrance is named after its building, and starts with as many households as the last one.
pub fn add_entrance(edit complex: Complex, door: Spot) {
  if complex.entrances.has(door) { return }
  others = complex.entrances.values()
  prefix = building_at(complex, door).map(building => "{building.name}-") else "Door "
  complex.entrances[door] = Entrance {
    name: unused_name(prefix, 1, others.map(other => other.name)),
    households: others.last()?.households else usual_households,
  }
}

fn unused_name(prefix: Str, first_number: Int, taken: [Text]) -> Text {
  var number = first_number
  while taken.has("{prefix}{number}") { number += 1 }
  "{prefix}{number}"
}

pub fn building_at(complex: Complex, spot: Spot) -> Building? {
  complex.buildings.last_where(building => building.area.has(spot))
}

// Returns false if the spot isn't on a truck road.
pub fn add_gate(edit complex: Complex, spot: Spot) -> Bool {
  claim result == complex.truck_roads.has(spot)
  claim if result { complex.gates.has(spot) } else { identical(complex, old complex) }
  claim if has_gates_on_roads(old complex) { has_gates_on_roads(complex) }

  if not complex.truck_roads.has(spot) { return false }
  complex.gates.add(spot)
  true
}

spec fn has_gates_on_roads(complex: Complex) -> Bool {
  every gate in complex.gates { complex.truck_roads.has(gate) }
}

// Pins a bin on the footpath at or beside this spot, and returns where. It's none if there isn't
// one.
pub fn add_pin(edit complex: Complex, near: Spot) -> Spot? {
  add_pin_at(edit complex, try nearest_touching(complex.footpaths.keys(), near))
}

// The same, for this very spot.
pub fn add_pin_at(edit complex: Complex, spot: Spot) -> Spot? {
  claim if complex.footpaths.has(spot) {
    result == spot and complex.pins.has(spot)
  } else {
    result is none and identical(complex, old complex)
  }

  claim every other: Spot {
    other == spot or complex.pins.get(other) == (old complex).pins.get(other)
  }

  if not complex.footpaths.has(spot) { return none }
  if not complex.pins.has(spot) { complex.pins[spot] = Pin { bins: 1 } }
  spot
}

pub fn nearest_touching(spots: [Spot], near: Spot) -> Spot? {
  spots.filter(spot => spot.touches(near)).min_by(spot => spot.squared_meters_to(near))
}

// Erases just the thing that's on top, so that a crossing can lose its footpath and keep its road.
pub fn erase_top(edit complex: Complex, spot: Spot) {
  claim if has_gates_on_roads(old complex) { has_gates_on_roads(complex) }

  if complex.entrances.has(spot) { return remove_entrance(edit complex, spot) }

  // A pin's marker also covers the spots around it. An entrance's only covers part of them, which
  // aiming.stet allows for.
  if nearest_touching(complex.pins.keys(), spot) is some(pinned) {
    return unpin(edit complex, pinned)
  }

  if complex.gates.swap_remove(spot) { return }
  if complex.windows.swap_remove(spot) or complex.footpaths.swap_remove(spot) { return }
  if building_at(complex, spot) is some(building) {
    return remove_building(edit complex, building.area)
  }

  if complex.truck_roads.swap_remove(spot) { return }
  if complex.no_bin_areas.find_last_where(area => area.has(spot)) is some(position) {
    complex.no_bin_areas.remove(position)
  }
}

// A building or a no-bin area only goes if all of it is inside.
pub fn erase_inside(edit complex: Complex, area: Area) {
  claim if has_gates_on_roads(old complex) { has_gates_on_roads(complex) }

  complex.footpaths.retain(spot => not area.has(spot))
  complex.truck_roads.retain(spot => not area.has(spot))
  complex.gates.retain(spot => not area.has(spot))
  complex.windows.retain(spot => not area.has(spot))
  complex.entrances.retain((door, _) => not area.has(door))
  complex.pins.retain((spot, _) => not area.has(spot))
  complex.buildings.retain(building => not area.covers(building.area))
  complex.no_bin_areas.retain(other => not area.covers(other))
}

pub fn remove_entrance(edit complex: Complex, door: Spot) {
  complex.entrances.retain((other, _) => other != door)
}

pub fn remove_building(edit complex: Complex, area: Area) {
  complex.buildings.retain(building => building.area != area)
}

pub fn unpin(edit complex: Complex, spot: Spot) { complex.pins.retain((other, _) => other != spot) }
