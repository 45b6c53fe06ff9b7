// Which of the truck roads the truck can get to. The rest are under a building, or cut off.
import ./complex { Complex }
import ./grid { Column, Row, Spot, is_outside }

part proofs/roads

// The road that isn't under a building or one of its walls. The rest counts as erased.
pub fn open_roads(complex: Complex) -> Set<Spot> {
  claim every spot: Spot {
    result.has(spot) == (complex.truck_roads.has(spot) and is_outdoors(complex, spot))
  }

  complex.truck_roads.filter(spot => not complex.buildings.any(building => building.area.has(spot)))
}

pub spec fn is_outdoors(complex: Complex, spot: Spot) -> Bool {
  every building in complex.buildings { is_outside(building.area, spot) }
}

// The truck can drive to this spot from where it comes in.
pub spec fn truck_gets_to(complex: Complex, stop: Spot) -> Bool {
  roads = open_roads(complex)
  if any gate in complex.gates { roads.has(gate) } {
    return any gate in complex.gates { are_joined(roads, gate, stop) }
  }

  any start in roads {
    starts_largest_piece(roads, start) and are_joined(roads, start, stop)
  }
}

// Spots of road that touch at a side or a corner make one piece.
spec fn are_joined(roads: Set<Spot>, from: Spot, to: Spot) -> Bool {
  any steps: Steps { can_drive(roads, from, to, steps.count) }
}

// A plain Int would stop at 64 bits, which the proofs would have to rule out.
spec data Steps { count: Int }

spec fn can_drive(roads: Set<Spot>, from: Spot, to: Spot, steps: Int) -> Bool {
  decreases steps

  if not roads.has(from) or not roads.has(to) { return false }
  if steps <= 0 { return from == to }
  any last: Spot {
    are_adjacent(last, to) and can_drive(roads, from, last, steps - 1)
  }
}

spec fn are_adjacent(a: Spot, b: Spot) -> Bool { -1 <= a.x - b.x <= 1 and -1 <= a.y - b.y <= 1 }

// No spot is in a larger piece than this one, or earlier in reading order and in one that's as
// large.
spec fn starts_largest_piece(roads: Set<Spot>, start: Spot) -> Bool {
  every other in roads { outranks(roads, start, other) }
}

spec fn outranks(roads: Set<Spot>, spot: Spot, other: Spot) -> Bool {
  piece_size(roads, other) < piece_size(roads, spot)
    or (piece_size(roads, other) == piece_size(roads, spot) and spot.rank() <= other.rank())
}

spec fn piece_size(roads: Set<Spot>, spot: Spot) -> Int {
  roads.keys().count(other => are_joined(roads, spot, other))
}

// The stops take too long to find again for each spot, so they're passed round.
pub spec fn are_truck_stops(complex: Complex, stops: Set<Spot>) -> Bool {
  every spot: Spot { stops.has(spot) == truck_gets_to(complex, spot) }
}

pub fn truck_stops(complex: Complex) -> Set<Spot> {
  claim are_truck_stops(complex, result)

  // The harm would be for the truck to be in a building, or to cut through one between two spots.
  claim every stop in result { is_outdoors(complex, stop) }
  claim every stop in result {
    every next in result {
      every building in complex.buildings {
        not (are_adjacent(stop, next) and building.area.blocks(stop, next))
      }
    }
  }

  // A gate may be under a building, or off the road in a file that was edited by hand.
  roads = open_roads(complex)
  gates = complex.gates.keys().filter(gate => roads.has(gate))
  if gates.is_empty() { return largest_piece(roads) }
  pieces_at(roads, gates)
}

pub fn cut_off_roads(complex: Complex) -> Set<Spot> {
  claim every spot: Spot {
    result.has(spot)
      == (complex.truck_roads.has(spot)
        and is_outdoors(complex, spot)
        and not truck_gets_to(complex, spot))
  }

  stops = truck_stops(complex)
  var cut_off = open_roads(complex)
  cut_off.retain(spot => not stops.has(spot))
  cut_off
}

fn largest_piece(roads: Set<Spot>) -> Set<Spot> {
  claim every spot: Spot {
    result.has(spot) == any start in roads {
      starts_largest_piece(roads, start) and are_joined(roads, start, spot)
    }
  }

  sizes = piece_sizes(roads)
  start = roads.keys().min_by(spot => (-sizes[spot], spot.rank())) else return Set()
  prove starts_largest_piece(roads, start)

  pieces_at(roads, [start])
}

// The size of the piece that each spot is in.
fn piece_sizes(roads: Set<Spot>) -> Map<Spot, Int> {
  claim every spot in roads { result.get(spot) == piece_size(roads, spot) }

  var sizes = Map<Spot, Int>()
  for start in roads {
    if sizes.has(start) { continue }
    piece = pieces_at(roads, [start])
    proof piece_is_one_size(roads, start, piece)
    for spot in piece { sizes[spot] = piece.size }
  }

  sizes
}

// All of the pieces that these spots are in.
fn pieces_at(roads: Set<Spot>, starts: [Spot]) -> Set<Spot> {
  proved require every start in starts { roads.has(start) }
  claim every spot: Spot { result.has(spot) == is_joined_to(roads, starts, spot) }

  var found = Set.of(starts), waiting = starts.list()
  prove every start in starts { are_joined(roads, start, start) } by { joins_itself(roads, start) }
  while waiting.pop() is some(spot) {
    invariant every start in starts { found.has(start) }
    invariant every other in waiting { found.has(other) }
    invariant every other in found { is_joined_to(roads, starts, other) }
    invariant every other in found { waiting.has(other) or has_all_around(roads, found, other) }

    proof joins_all_around(roads, starts, spot)
    spread(roads, spot, edit found, edit waiting)
  }

  proof holds_whole_pieces(roads, starts, found)
  found
}

// Adds the road round this spot to what's been found, and has what's new wait for its own turn.
fn spread(roads: Set<Spot>, spot: Spot, edit found: Set<Spot>, edit waiting: List<Spot>) {
  claim every other: Spot {
    found.has(other) == ((old found).has(other) or (roads.has(other) and are_adjacent(spot, other)))
  }

  claim every other: Spot {
    waiting.has(other)
      == ((old waiting).has(other) or (found.has(other) and not (old found).has(other)))
  }

  for other in roads_around(roads, spot) {
    if found.has(other) { continue }
    found.add(other)
    waiting.push(other)
  }
}

fn roads_around(roads: Set<Spot>, spot: Spot) -> List<Spot> {
  claim every other: Spot {
    result.has(other) == (roads.has(other) and are_adjacent(spot, other))
  }

  var around = List<Spot>()
  for x in spot.x - 1..spot.x + 2 {
    for y in spot.y - 1..spot.y + 2 {
      other = Spot { x: Column.of(x) else continue, y: Row.of(y) else continue }
      if roads.has(other) { around.push(other) }
    }
  }

  around
}
