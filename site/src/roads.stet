// Which of the truck roads the truck can get to. The rest are cut off.
import ./complex { Complex }
import ./grid { Column, Row, Spot }

// The spots of road where the truck can stop.
pub fn truck_stops(complex: Complex) -> Set<Spot> { largest_piece(complex.truck_roads) }

// These take too long to find again for each spot, so they're passed round.
pub spec fn are_truck_stops(complex: Complex, stops: Set<Spot>) -> Bool {
  every spot: Spot { stops.has(spot) == truck_stops(complex).has(spot) }
}

// A tie goes to the piece that starts first in reading order.
fn largest_piece(roads: Set<Spot>) -> Set<Spot> {
  var seen = Set<Spot>(), largest = Set<Spot>()
  for start in roads.keys().sorted_by(spot => spot.rank()) {
    if seen.has(start) { continue }
    piece = piece_at(roads, start)
    seen.extend(piece.keys())
    if piece.size > largest.size { largest = piece }
  }

  largest
}

// Spots of road that touch at a side or a corner make one piece.
fn piece_at(roads: Set<Spot>, start: Spot) -> Set<Spot> {
  var piece = Set.of([start]), waiting: List<Spot> = [start]
  while waiting.pop() is some(spot) {
    for other in roads_around(roads, spot) {
      if piece.has(other) { continue }
      piece.add(other)
      waiting.push(other)
    }
  }

  piece
}

fn roads_around(roads: Set<Spot>, spot: Spot) -> List<Spot> {
  var around = List<Spot>()
  for x in spot.x - 1..spot.x + 2 {
    for y in spot.y - 1..spot.y + 2 {
      other = Spot { x: Column.of(x) else continue, y: Row.of(y) else continue }
      if roads.has(other) { around.push(other) }
    }
  }

  around
}
