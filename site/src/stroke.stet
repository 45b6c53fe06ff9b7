// The stroke that's being made on the map, with a pointer or the keys. A click is a stroke that
// ends where it began.
import ./aiming { Aim, aim_among, aims_at_markers }
import ./grid { Spot, columns, rows }
import ./markers { markers_under }
import ./project
import ./tools

// A hand may slip this many pixels in a click.
const most_slip = 3.0

// A pointer that's down, and where on the screen it went down.
data Press { pointer: Int, x: F64, y: F64 }

// The spot that the pointer or the keyboard is on, and where the stroke began if there is one.
pub var cursor: Spot? = none
var anchor: Spot? = none

// Escape ends a stroke and not its press, which lasts until the pointer is lifted.
var press: Press? = none
var aim = Aim.cursor

pub live is_under_way = @anchor is not none

// Where the stroke would run from and to, if the pointer were lifted now.
pub live ends: (Spot, Spot)? = ends_for(@aim)

fn ends_for(aimed: Aim) -> (Spot, Spot)? {
  to = try @cursor
  if aimed is :marker(spot) { (spot, spot) } else { (@anchor else to, to) }
}

fn finish(aimed: Aim) {
  if not @is_under_way { return }
  between = ends_for(aimed)
  @anchor = none
  if between is some((from, to)) { tools.apply(from, to, is_on_marker: aimed != :cursor) }
}

pub fn cancel() { @anchor = none }

pub fn pointer_down(event: PointerEvent) {
  // A second finger is an attempt to pinch, and not to draw.
  if @press is some(other) and other.pointer != event.id { return give_up() }
  @press = Press { pointer: event.id, x: event.client_x, y: event.client_y }
  hover(event)
  @anchor = @cursor
}

pub fn pointer_move(event: PointerEvent) {
  if @is_under_way { drag(event) } else { hover(event) }
}

pub fn pointer_up(event: PointerEvent) {
  if @press?.pointer != event.id { return }
  drag(event)
  @press = none
  finish(replace(edit @aim, :cursor))
}

pub fn pointer_leave() {
  if not @is_under_way { @cursor = none }
}

pub fn give_up() { (@anchor, @press, @aim) = (none, none, :cursor) }

fn hover(event: PointerEvent) {
  @cursor = spot_under(event)
  @aim = if aims_at_markers(tools.tool) {
    aim_among(markers_under(event), tools.tool, project.complex)
  } else {
    :cursor
  }
}

// Once a press has become a drag, it no longer means a marker.
fn drag(event: PointerEvent) {
  @cursor = spot_under(event)
  down = copy @press else return
  slip = max((event.client_x - down.x).abs(), (event.client_y - down.y).abs())
  if @cursor != @anchor and slip > most_slip { @aim = :cursor }
}

pub fn spot_under(event: PointerEvent) -> Spot {
  Spot(
    (event.x / event.width * F64(columns)).to_int_clamped(0, columns),
    (event.y / event.height * F64(rows)).to_int_clamped(0, rows),
  )
}

// The keys go by the cursor, and not by a marker that the pointer is resting on.
pub fn turn_to_keys() {
  if @press is none { @aim = :cursor }
}

pub fn move_cursor(east: Int, south: Int) {
  from = @cursor else Spot(columns / 2, rows / 2)
  @cursor = Spot(from.x + east, from.y + south)
}

// A line or a box takes one key press at each end.
pub fn mark() {
  if @is_under_way { return finish(:cursor) }
  @anchor = @cursor
  if tools.tool.gesture == :click { finish(:cursor) }
}
