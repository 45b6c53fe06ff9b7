// Which of the truck roads the truck can get to. The rest are cut off.
import ./complex { Complex }
import ./grid { Column, Row, Spot }

// The spots of road where the truck can stop.
pub fn truck_stops(complex: Complex) -> Set<Spot> {
  // Only a file that was edited by hand can have a gate that's off the road.
  gates = complex.gates.keys().filter(gate => complex.truck_roads.has(gate))
  if gates.is_empty() { return largest_piece(complex.truck_roads) }
  pieces_at(complex.truck_roads, gates)
}

pub fn cut_off_roads(complex: Complex) -> Set<Spot> {
  claim every spot: Spot {
    result.has(spot) == (complex.truck_roads.has(spot) and not truck_stops(complex).has(spot))
  }

  stops = truck_stops(complex)
  var cut_off = copy complex.truck_roads
  cut_off.retain(spot => not stops.has(spot))
  cut_off
}

// These take too long to find again for each spot, so they're passed round.
pub spec fn are_truck_stops(complex: Complex, stops: Set<Spot>) -> Bool {
  every spot: Spot { stops.has(spot) == truck_stops(complex).has(spot) }
}

// A tie goes to the piece that starts first in reading order.
fn largest_piece(roads: Set<Spot>) -> Set<Spot> {
  var seen = Set<Spot>(), largest = Set<Spot>()
  for start in roads.keys().sorted_by(spot => spot.rank()) {
    if seen.has(start) { continue }
    piece = pieces_at(roads, [start])
    seen.extend(piece.keys())
    if piece.size > largest.size { largest = piece }
  }

  largest
}

// Spots of road that touch at a side or a corner make one piece.
fn pieces_at(roads: Set<Spot>, starts: [Spot]) -> Set<Spot> {
  var found = Set.of(starts), waiting = starts.list()
  while waiting.pop() is some(spot) {
    for other in roads_around(roads, spot) {
      if found.has(other) { continue }
      found.add(other)
      waiting.push(other)
    }
  }

  found
}

fn roads_around(roads: Set<Spot>, spot: Spot) -> List<Spot> {
  var around = List<Spot>()
  for x in spot.x - 1..spot.x + 2 {
    for y in spot.y - 1..spot.y + 2 {
      other = Spot { x: Column.of(x) else continue, y: Row.of(y) else continue }
      if roads.has(other) { around.push(other) }
    }
  }

  around
}
