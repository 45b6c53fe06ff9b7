// Whether a click means a marker or the spot under the pointer. A marker is wider than its spot,
// and there are three ways to allow for that.
//
// - A click of Erase on an entrance, or of Pin on a pinned or kept site, goes by just what's drawn.
//   That's decided here. The spots round those markers hold other things to erase or pin, so being
//   a spot out would change the wrong one.
// - selection.thing_at takes the nearest marker on or beside the spot. Selecting changes nothing,
//   so it can be generous.
// - drawing.erase_top likewise takes a pin on or beside the spot. It knows only the drawing, and so
//   works the same for the keyboard, which has no pointer to ask about.
import ./complex { Complex }
import ./grid { Spot }
import ./keeping { is_kept }
import ./selection { Thing }
import ./tools { Tool }

pub type Aim = marker(Spot) | cursor

// What a marker does with a click.
type Response =
  | takes(Spot)
  // The click goes by the cursor's spot, and not to any marker underneath.
  | shields
  | lets_through

// Every marker lets the other tools' clicks through, so there's no need to look for any.
pub fn aims_at_markers(tool: Tool) -> Bool { tool is :erase | :pin }

// The top marker comes first.
pub fn aim_among(markers: [Thing], tool: Tool, complex: Complex) -> Aim {
  for marker in markers {
    match response_of(marker, tool, complex) {
      :takes(spot) => return :marker(spot)
      :shields => return :cursor
      :lets_through => {}
    }
  }

  :cursor
}

fn response_of(marker: Thing, tool: Tool, complex: Complex) -> Response {
  match (tool, marker) {
    (:erase, :entrance(door)) => :takes(door)
    // drawing.erase_top finds the pin from the cursor's spot.
    (:erase, :site(spot)) if complex.pins.has(spot) => :shields
    (:pin, :site(spot)) if complex.pins.has(spot) or is_kept(complex, spot) => :takes(spot)
    // A site that's only proposed mustn't keep a pin from going right beside it.
    (:pin, :site(_)) => :shields
    else => :lets_through
  }
}
