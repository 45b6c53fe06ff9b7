// How the spots that people can walk on join up.
import ./complex { Complex }
import ./grid { Column, Row, Spot }

// People walk on footpaths and through entrances. A truck road isn't a footpath.
pub fn ground_of(complex: Complex) -> Set<Spot> {
  claim every spot: Spot {
    result.has(spot) == (complex.footpaths.has(spot) or complex.entrances.has(spot))
  }

  var ground = copy complex.footpaths
  for door, _ in complex.entrances { ground.add(door) }
  ground
}

// Two spots of the ground are linked if they touch. Where there's a square corner to go round,
// they only link diagonally if a footpath runs that way, so that nobody cuts across the grass.
pub fn are_linked(ground: Set<Spot>, a: Spot, b: Spot) -> Bool {
  if a == b or (a.x - b.x).abs() > 1 or (a.y - b.y).abs() > 1 { return false }
  if not ground.has(a) or not ground.has(b) { return false }
  if a.x == b.x or a.y == b.y { return true }
  has_corner = ground.has(Spot { x: a.x, y: b.y }) or ground.has(Spot { x: b.x, y: a.y })
  not has_corner or spots_beyond(ground, a, b) + spots_beyond(ground, b, a) >= 2
}

// How many more spots of the ground follow in line after the step from a to b, up to two. It takes
// four in all to make a diagonal, since a path across two that are 10 m apart puts three in line.
fn spots_beyond(ground: Set<Spot>, a: Spot, b: Spot) -> Int {
  (east, south) = (b.x - a.x, b.y - a.y)
  if not has_spot(ground, b.x + east, b.y + south) { return 0 }
  if has_spot(ground, b.x + 2 * east, b.y + 2 * south) { 2 } else { 1 }
}

fn has_spot(ground: Set<Spot>, x: Int, y: Int) -> Bool {
  ground.has(Spot { x: Column.of(x) else return false, y: Row.of(y) else return false })
}

// Whatever is drawn beside it, a diagonal footpath of four spots or more is walked straight.
pub proof fn diagonals_stay_straight(ground: Set<Spot>, a: Spot, b: Spot, c: Spot, d: Spot) {
  spec east = b.x - a.x
  spec south = b.y - a.y

  require east.abs() == 1 and south.abs() == 1
  require c.x == b.x + east and c.y == b.y + south and d.x == c.x + east and d.y == c.y + south
  require ground.has(a) and ground.has(b) and ground.has(c) and ground.has(d)

  claim are_linked(ground, a, b) and are_linked(ground, b, c) and are_linked(ground, c, d)
}

// The length of a link in meters. A diagonal's 7.07 is rounded.
pub fn stride(a: Spot, b: Spot) -> Int {
  if a.x == b.x or a.y == b.y { grid.spacing } else { 7 }
}

pub fn neighbors(ground: Set<Spot>, spot: Spot) -> List<Spot> {
  claim every other: Spot { result.has(other) == are_linked(ground, spot, other) }

  var linked = List<Spot>()
  for x in spot.x - 1..spot.x + 2 {
    for y in spot.y - 1..spot.y + 2 {
      other = Spot { x: Column.of(x) else continue, y: Row.of(y) else continue }
      if are_linked(ground, spot, other) { linked.push(other) }
    }
  }

  linked
}

// A walk is a list of spots, each of which is linked to the one before.
pub spec fn is_walk(ground: Set<Spot>, walk: [Spot]) -> Bool {
  walk.size > 0 and every i in 1..walk.size { are_linked(ground, walk[i - 1], walk[i]) }
}

pub spec fn can_walk(ground: Set<Spot>, door: Spot, spot: Spot) -> Bool {
  any walk: List<Spot> {
    is_walk(ground, walk) and walk[0] == spot and walk.last() == door
  }
}

pub spec fn length(walk: [Spot]) -> Int {
  if walk.size < 2 { return 0 }
  length(walk[..walk.size - 1]) + stride(walk[walk.size - 2], walk[walk.size - 1])
}

// The ground, with each spot's neighbors looked up once for all the searches.
pub type Network { pub readonly ground: Set<Spot>, links: Map<Spot, List<Spot>> }
  claim every spot in @ground { @links.get(spot) == neighbors(@ground, spot) }

pub fn Network.new(take ground: Set<Spot>) -> Network {
  claim result.ground == ground

  var links = Map<Spot, List<Spot>>()
  for spot in ground { links[spot] = neighbors(ground, spot) }
  Network { ground, links }
}

pub fn Network.around(self, spot: Spot) -> [Spot] {
  claim every other: Spot { result.has(other) == are_linked(@ground, spot, other) }

  if @ground.has(spot) { @links[spot] } else { [] }
}
