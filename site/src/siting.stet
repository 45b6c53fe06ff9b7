// Where a site may be proposed.
import ./complex { Complex }
import ./grid { Area, Spot, is_outside }
import ./roads { are_truck_stops, is_outdoors, truck_gets_to, truck_stops }

pub table Objection | text: Str {
  near_window       | "too close to a window"
  beyond_truck      | "beyond the truck's reach"
  off_footpath      | "not on a footpath"
  in_the_way        | "in a building, a doorway or the truck's lane"
  ruled_out         | "in a no-bin area"
}

pub spec fn suits_a_site(complex: Complex, spot: Spot) -> Bool {
  is_clear_of_windows(complex, spot)
    and is_in_truck_reach(complex, spot)
    and is_free_footpath(complex, spot)
}

// No window is nearer than the clearance, in a straight line.
pub spec fn is_clear_of_windows(complex: Complex, spot: Spot) -> Bool {
  clearance = complex.settings.window_clearance
  every window in complex.windows { squared_meters(spot, window) >= clearance * clearance }
}

// The truck can get to a stop within its reach, with no building in between.
pub spec fn is_in_truck_reach(complex: Complex, spot: Spot) -> Bool {
  reach = complex.settings.truck_reach
  any stop: Spot {
    truck_gets_to(complex, stop)
      and squared_meters(spot, stop) <= reach * reach
      and has_clear_line(complex, spot, stop)
  }
}

spec fn has_clear_line(complex: Complex, spot: Spot, stop: Spot) -> Bool {
  every building in complex.buildings {
    not building.area.blocks(spot, stop)
      and every other in complex.buildings { not building.area.blocks_with(other.area, spot, stop) }
  }
}

spec fn is_free_footpath(complex: Complex, spot: Spot) -> Bool {
  complex.footpaths.has(spot)
    and not complex.truck_roads.has(spot)
    and not complex.entrances.has(spot)
    and is_outdoors(complex, spot)
    and every area in complex.no_bin_areas { is_outside(area, spot) }
}

// The claims measure for themselves, so that they don't share a slip with the code.
spec fn squared_meters(a: Spot, b: Spot) -> Int {
  25 * ((a.x - b.x) * (a.x - b.x) + (a.y - b.y) * (a.y - b.y))
}

pub fn is_allowed(complex: Complex, stops: Set<Spot>, spot: Spot) -> Bool {
  proved require are_truck_stops(complex, stops)
  claim if result {
    is_clear_of_windows(complex, spot) and is_in_truck_reach(complex, spot)
  }

  // Nothing is refused without one of the reasons that the manager is told.
  claim result == suits_a_site(complex, spot)

  Objection.all.all(objection => not applies(objection, complex, stops, spot))
}

// All the reasons that a site can't be proposed at this spot.
pub fn objections(complex: Complex, stops: Set<Spot>, spot: Spot) -> List<Objection> {
  proved require are_truck_stops(complex, stops)
  claim result.is_empty() == suits_a_site(complex, spot)
  claim result.has(:near_window) == not is_clear_of_windows(complex, spot)
  claim result.has(:beyond_truck) == not is_in_truck_reach(complex, spot)

  Objection.all.filter(objection => applies(objection, complex, stops, spot))
}

pub fn allowed_spots(complex: Complex) -> List<Spot> {
  claim every spot: Spot { result.has(spot) == suits_a_site(complex, spot) }

  stops = truck_stops(complex)
  var spots = List<Spot>()
  for spot in complex.footpaths {
    if is_allowed(complex, stops, spot) { spots.push(spot) }
  }

  spots
}

fn applies(objection: Objection, complex: Complex, stops: Set<Spot>, spot: Spot) -> Bool {
  proved require are_truck_stops(complex, stops)

  match objection {
    :near_window => is_near_window(complex, spot)
    :beyond_truck => not can_truck_reach(complex, stops, spot)
    :off_footpath => not complex.footpaths.has(spot)
    :in_the_way => is_in_the_way(complex, spot)
    :ruled_out => complex.no_bin_areas.any(area => area.has(spot))
  }
}

fn is_near_window(complex: Complex, spot: Spot) -> Bool {
  claim result == not is_clear_of_windows(complex, spot)

  clearance = complex.settings.window_clearance
  complex.windows.any(window => spot.squared_meters_to(window) < clearance * clearance)
}

fn can_truck_reach(complex: Complex, stops: Set<Spot>, spot: Spot) -> Bool {
  proved require are_truck_stops(complex, stops)
  claim result == is_in_truck_reach(complex, spot)

  reach = complex.settings.truck_reach
  stops.any(stop => {
    spot.squared_meters_to(stop) <= reach * reach and is_in_sight(complex, spot, stop)
  })
}

fn is_in_sight(complex: Complex, spot: Spot, stop: Spot) -> Bool {
  claim result == has_clear_line(complex, spot, stop)

  span = Area.between(spot, stop)
  for building in complex.buildings {
    area = building.area
    if area.blocks(spot, stop) { return false }

    // A line comes near few of the buildings, so this seldom has to look for a neighbor.
    if not area.touches(span) { continue }
    if complex.buildings.any(other => area.blocks_with(other.area, spot, stop)) { return false }
  }

  true
}

fn is_in_the_way(complex: Complex, spot: Spot) -> Bool {
  complex.truck_roads.has(spot)
    or complex.entrances.has(spot)
    or complex.buildings.any(building => building.area.has(spot))
}
