// The tool that's in hand, and what each tool does with a stroke.
import widgets/toasts
import ./drawing
import ./grid { Area, Spot, line }
import ./layouts
import ./project
import ./selection { Thing }
import ./stroke

// How a tool is used: by a click, by dragging a line, or by dragging a box.
pub type Gesture = click | line | box

pub table Tool | label: Str    | shortcut: Str | gesture: Gesture | hint: Str {
  select       | "Select"      | "v"           | :click           | "Click an entrance, a site or a building to see or change it. Pick a tool to draw."
  building     | "Building"    | "b"           | :box             | "Drag from one corner of a building to the other."
  footpath     | "Footpath"    | "f"           | :line            | "Drag along a footpath. Footpaths join wherever they touch."
  entrance     | "Entrance"    | "e"           | :click           | "Click a door, and make sure that a footpath touches it."
  window       | "Windows"     | "w"           | :line            | "Click a ground-floor window, or drag along a wall of them."
  truck_road   | "Truck road"  | "t"           | :line            | "Drag along a road that the truck can use. People only cross it on a footpath."
  gate         | "Truck gate"  | "g"           | :click           | "Click a truck road where the truck comes in. It can only use roads that join a gate."
  no_bin_area  | "No-bin area" | "n"           | :box             | "Drag a box over a playground, or anywhere else that no site should go."
  pin          | "Pin"         | "p"           | :click           | "Click a footpath where bins are already wired for power."
  erase        | "Erase"       | "x"           | :box             | "Click to erase one thing, or drag a box to erase all that's inside it."
}

pub var tool = Tool.select

pub fn choose(chosen: Tool) {
  @tool = chosen
  stroke.cancel()
  selection.select(none)
}

// Uses the tool on a finished stroke. For a click on a marker, both ends are that marker's spot.
pub fn apply(from: Spot, to: Spot, is_on_marker: Bool) {
  area = Area.between(from, to)
  match @tool {
    :select => selection.select_at(to)
    :building => draw_building(area)
    :footpath => project.change(it => it.footpaths.extend(line(from, to)))
    :entrance => place_entrance(to)
    :window => project.change(it => it.windows.extend(line(from, to)))
    :truck_road => project.change(it => it.truck_roads.extend(line(from, to)))
    :gate => place_gate(to)
    :no_bin_area => project.change(it => it.no_bin_areas.push_unique(area))
    :pin => place_pin(to, is_on_marker)
    :erase if from == to => layouts.change_remembering_layout(it => drawing.erase_top(edit it, to))
    :erase => project.change(it => drawing.erase_inside(edit it, area))
  }
}

fn draw_building(area: Area) {
  var is_drawn = false
  project.change(it => is_drawn = drawing.add_building(edit it, area))
  if not is_drawn { toasts.show("Drag across and down to draw a building.") }
}

fn place_entrance(door: Spot) {
  project.change(it => drawing.add_entrance(edit it, door))
  selection.select(:entrance(door))
}

fn place_gate(spot: Spot) {
  var is_placed = false
  project.change(it => is_placed = drawing.add_gate(edit it, spot))
  if not is_placed {
    toasts.show("A gate has to be on a truck road, where the truck comes in.")
  }
}

// A pin snaps to a footpath beside the click, unless a marker has said just which spot is meant.
fn place_pin(clicked: Spot, is_on_marker: Bool) {
  var pinned: Spot? = none
  layouts.change_remembering_layout(it => {
    pinned = if is_on_marker {
      drawing.add_pin_at(edit it, clicked)
    } else {
      drawing.add_pin(edit it, clicked)
    }
  })

  selection.select(pinned.map(spot => Thing.site(spot)))
  if pinned is none {
    toasts.show("A pin has to be on a footpath, so that people can reach it.")
  }
}
