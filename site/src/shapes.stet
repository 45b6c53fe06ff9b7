// Turns spots into SVG paths.
import ./grid { Spot, columns, rows }
import ./network { neighbors }

// The map's own units from one spot to the next.
pub const unit = 10

// The map has half a spot's margin on each side.
pub const view_box = "-5 -5 {columns * unit} {rows * unit}"

fn point(spot: Spot) -> Text { "{spot.x * unit} {spot.y * unit}" }

// With round caps, a line of no length is a dot.
pub fn dots(spots: [Spot]) -> Text { spots.map(spot => "M{point(spot)}h0").join("") }

pub fn polyline(spots: [Spot]) -> Text { "M" + spots.map(point).join("L") }

// Draws just the links that people walk along, so what looks joined is joined.
pub fn links(spots: Set<Spot>) -> Text {
  var path = ""
  for spot in spots {
    linked = neighbors(spots, spot)
    if linked.is_empty() { path.add(dots([spot])) }
    for other in linked {
      if spot.rank() < other.rank() { path.add(polyline([spot, other])) }
    }
  }

  path
}

test "links are drawn once each, and a lone spot is a dot" {
  spots = Set.of([Spot(1, 1), Spot(2, 1), Spot(2, 2), Spot(5, 5)])
  expect links(spots) == "M10 10L20 10M20 10L20 20M50 50h0"
}
