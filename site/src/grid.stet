// The grounds are a grid of spots, five meters apart. Everything that's drawn snaps to it.
import json { Json }

pub const columns = 60
pub const rows = 40
pub const spacing = 5

pub type Column = Int where 0 <= it < columns
pub type Row = Int where 0 <= it < rows

// x grows to the east, and y to the south.
pub data Spot { x: Column, y: Row }
pub Spot is Json

// The spot that's nearest to these coordinates, which may be off the grid.
pub fn Spot.new(x: Int, y: Int) -> Spot {
  Spot { x: x.clamp(0, columns - 1), y: y.clamp(0, rows - 1) }
}

// A spot's place in reading order, from the north-west corner.
pub fn Spot.rank(self) -> Int { @y * columns + @x }

pub fn Spot.from_rank(rank: Int) -> Spot { Spot(rank % columns, rank / columns) }

pub spec fn are_in_reading_order(spots: [Spot]) -> Bool {
  every later in 0..spots.size {
    every earlier in 0..later { spots[earlier].rank() < spots[later].rank() }
  }
}

pub spec fn are_distinct(spots: [Spot]) -> Bool {
  every later in 0..spots.size {
    every earlier in 0..later { spots[earlier] != spots[later] }
  }
}

// A Set or a Map keeps the order in which things were drawn, which must never decide anything.
pub fn in_reading_order(spots: [Spot]) -> List<Spot> {
  claim every spot: Spot { result.has(spot) == spots.has(spot) }
  claim are_distinct(result) and are_in_reading_order(result)

  Set.of(spots).keys().sorted_by(spot => spot.rank())
}

// The straight-line distance in meters, squared so that comparisons are exact.
pub fn Spot.squared_meters_to(self, other: Spot) -> Int {
  east = (other.x - @x) * spacing
  south = (other.y - @y) * spacing
  east * east + south * south
}

// Whether this is the same spot, or one of the eight around it.
pub fn Spot.touches(self, other: Spot) -> Bool {
  (other.x - @x).abs() <= 1 and (other.y - @y).abs() <= 1
}

// A rectangle, whose edges run through spots.
pub data Area { west: Column, north: Row, east: Column, south: Row }
  where west <= east and north <= south

pub Area is Json

pub fn Area.between(a: Spot, b: Spot) -> Area {
  Area { west: min(a.x, b.x), north: min(a.y, b.y), east: max(a.x, b.x), south: max(a.y, b.y) }
}

// An area's edges are part of it.
pub fn Area.has(self, spot: Spot) -> Bool {
  @west <= spot.x <= @east and @north <= spot.y <= @south
}

// The claims have their own test of this, so that they don't share a slip with the code.
pub spec fn is_outside(area: Area, spot: Spot) -> Bool {
  spot.x < area.west or spot.x > area.east or spot.y < area.north or spot.y > area.south
}

pub fn Area.touches(self, other: Area) -> Bool {
  @west <= other.east and other.west <= @east and @north <= other.south and other.north <= @south
}

pub fn Area.covers(self, other: Area) -> Bool {
  @west <= other.west and other.east <= @east and @north <= other.north and other.south <= @south
}

// Whether a straight line passes through the inside of this area. Grazing an edge doesn't count.
pub fn Area.blocks(self, from: Spot, to: Spot) -> Bool {
  span = Area.between(from, to)
  if span.east <= @west or span.west >= @east { return false }
  if span.south <= @north or span.north >= @south { return false }

  // The line goes through if it has corners on both of its sides.
  corners = [(@west, @north), (@east, @north), (@east, @south), (@west, @south)]
  sides = corners.map(((x, y)) => (to.x - from.x) * (y - from.y) - (to.y - from.y) * (x - from.x))
  sides.any(side => side < 0) and sides.any(side => side > 0)
}

// If any point of a line is inside an area, the area blocks it. The point is `part` of `parts` of
// the way along.
pub proof fn blocks_what_enters(area: Area, from: Spot, to: Spot, part: Int, parts: Int) {
  spec x = from.x * parts + (to.x - from.x) * part
  spec y = from.y * parts + (to.y - from.y) * part

  require from != to and 0 <= part <= parts
  require area.west * parts < x < area.east * parts and area.north * parts < y < area.south * parts

  claim area.blocks(from, to)
}

// Whether a straight line crosses a corner or runs along a wall that this area shares with one to
// its east or south. The line only grazes each of them, but there's no gap between the two.
pub fn Area.blocks_with(self, other: Area, from: Spot, to: Spot) -> Bool {
  if other.west == @east and other.north == @south {
    return crosses(from, to, Spot { x: @east, y: @south })
  }

  if other.west == @east and other.south == @north {
    return crosses(from, to, Spot { x: @east, y: @north })
  }

  if from.x == @east and to.x == @east and other.west == @east {
    return max(min(from.y, to.y), max(@north, other.north))
      < min(max(from.y, to.y), min(@south, other.south))
  }

  if from.y == @south and to.y == @south and other.north == @south {
    return max(min(from.x, to.x), max(@west, other.west))
      < min(max(from.x, to.x), min(@east, other.east))
  }

  false
}

// Whether a spot is on a straight line, and isn't one of its ends.
fn crosses(from: Spot, to: Spot, spot: Spot) -> Bool {
  spot != from
    and spot != to
    and Area.between(from, to).has(spot)
    and (to.x - from.x) * (spot.y - from.y) == (to.y - from.y) * (spot.x - from.x)
}

// The spots of a line from `from` toward `to`, which snaps to the nearest of the eight compass
// directions and stops at the edge of the grid.
pub fn line(from: Spot, to: Spot) -> List<Spot> {
  (across, down) = (to.x - from.x, to.y - from.y)
  step_x = if across.abs() * 2 < down.abs() { 0 } else { across.sign() }
  step_y = if down.abs() * 2 < across.abs() { 0 } else { down.sign() }

  var spots = List<Spot>()
  for steps in 0..=max(across.abs(), down.abs()) {
    x = Column.of(from.x + steps * step_x) else break
    y = Row.of(from.y + steps * step_y) else break
    spots.push(Spot { x, y })
  }

  spots
}
