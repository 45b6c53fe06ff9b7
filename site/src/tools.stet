// The tool that's in hand, and the stroke that's being made with it.
import widgets/toasts
import ./complex { Complex }
import ./drawing
import ./grid { Area, Spot, line }
import ./keeping { is_kept }
import ./layouts
import ./project
import ./selection { Thing }

// How a tool is used: by a click, by dragging a line, or by dragging a box.
pub type Gesture = click | line | box

pub table Tool | label: Str    | shortcut: Str | gesture: Gesture | hint: Str {
  select       | "Select"      | "v"           | :click           | "Click an entrance, a site or a building to see or change it. Pick a tool to draw."
  building     | "Building"    | "b"           | :box             | "Drag from one corner of a building to the other."
  footpath     | "Footpath"    | "f"           | :line            | "Drag along a footpath. Footpaths join wherever they touch."
  entrance     | "Entrance"    | "e"           | :click           | "Click a door, and make sure that a footpath touches it."
  window       | "Windows"     | "w"           | :line            | "Click a ground-floor window, or drag along a wall of them."
  truck_road   | "Truck road"  | "t"           | :line            | "Drag along a road that the truck can use. People only cross it on a footpath."
  gate         | "Truck gate"  | "g"           | :click           | "Click a truck road where the truck comes in. It can only use roads that join a gate."
  no_bin_area  | "No-bin area" | "n"           | :box             | "Drag a box over a playground, or anywhere else that no site should go."
  pin          | "Pin"         | "p"           | :click           | "Click a footpath where bins are already wired for power."
  erase        | "Erase"       | "x"           | :box             | "Click to erase one thing, or drag a box to erase all that's inside it."
}

pub var tool = Tool.select

// The spot that the pointer or the keyboard is on, and where the stroke began if there is one.
pub var cursor: Spot? = none
pub var anchor: Spot? = none

pub fn choose(chosen: Tool) {
  (@tool, @anchor) = (chosen, none)
  selection.select(none)
}

pub fn point_at(spot: Spot?) { @cursor = spot }

pub fn begin_stroke() { @anchor = @cursor }

pub fn cancel_stroke() { @anchor = none }

pub fn finish_stroke() {
  from = replace(edit @anchor, none) else return
  to = @cursor else return
  area = Area.between(from, to)
  match @tool {
    :select => selection.select_at(to)
    :building => draw_building(area)
    :footpath => project.change(it => it.footpaths.extend(line(from, to)))
    :entrance => place_entrance(to)
    :window => project.change(it => it.windows.extend(line(from, to)))
    :truck_road => project.change(it => it.truck_roads.extend(line(from, to)))
    :gate => place_gate(to)
    :no_bin_area => project.change(it => it.no_bin_areas.push_unique(area))
    :pin => place_pin(it => drawing.add_pin(edit it, to))
    :erase if from == to => erase_top(to)
    :erase => project.change(it => drawing.erase_inside(edit it, area))
  }
}

// Whether a click on a marker can mean the marker, and not the spot under the pointer.
pub live aims_at_markers = @tool is :erase | :pin

// The spot that a click on these markers means, with the top one first. A marker that the tool has
// no use for lets the click through.
pub fn aim_among(markers: [Thing]) -> Spot? {
  complex = project.complex
  for marker in markers {
    match (@tool, marker) {
      (:erase, :entrance(door)) => return door
      (:erase, :site(spot)) if complex.pins.has(spot) => return none
      (:pin, :site(spot)) => {
        is_fixed = complex.pins.has(spot) or is_kept(complex, spot)
        return if is_fixed { spot } else { none }
      }
      else => {}
    }
  }

  none
}

// Ends the stroke as a click on the marker at this spot.
pub fn finish_on_marker(spot: Spot) {
  if @anchor.take() is none { return }
  if @tool == :pin { place_pin(it => drawing.add_pin_at(edit it, spot)) } else { erase_top(spot) }
}

fn erase_top(spot: Spot) {
  layouts.change_remembering_layout(it => drawing.erase_top(edit it, spot))
}

fn draw_building(area: Area) {
  var is_drawn = false
  project.change(it => is_drawn = drawing.add_building(edit it, area))
  if not is_drawn { toasts.show("Drag across and down to draw a building.") }
}

fn place_entrance(door: Spot) {
  project.change(it => drawing.add_entrance(edit it, door))
  selection.select(:entrance(door))
}

fn place_gate(spot: Spot) {
  var is_placed = false
  project.change(it => is_placed = drawing.add_gate(edit it, spot))
  if not is_placed {
    toasts.show("A gate has to be on a truck road, where the truck comes in.")
  }
}

fn place_pin(add: fn(edit Complex) -> Spot?) {
  var pinned: Spot? = none
  layouts.change_remembering_layout(it => pinned = add(edit it))
  selection.select(pinned.map(spot => Thing.site(spot)))
  if pinned is none {
    toasts.show("A pin has to be on a footpath, so that people can reach it.")
  }
}
