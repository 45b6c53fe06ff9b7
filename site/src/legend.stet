// The key to the map, and the overlay that shows why sites go where they do.
import ./complex { Complex }
import ./grid { spacing }
import ./keeping { left_out }
import ./project
import ./roads { cut_off_roads, open_roads }
import ./shapes { dots, unit }
import ./siting { allowed_spots }
import ./tools

var is_overlay_on = false

// Whoever is placing a pin needs to see the rules.
pub live shows_overlay = @is_overlay_on or tools.tool == :pin

pub view Legend() {
  live has_cut_off_road = not cut_off_roads(project.complex).is_empty()
  live has_covered_road = open_roads(project.complex) != project.complex.truck_roads

  <div class="legend">
    <ul aria-label="Key to the map">
      <li class="key-footpath">"Footpath"</li>
      <li class="key-road">"Truck road"</li>
      if @has_cut_off_road {
        <li class="key-cut-off">"Road that's cut off"</li>
      } else if @has_covered_road {
        <li class="key-cut-off">"Road under a building"</li>
      }
      <li class="key-gate">"Truck gate"</li>
      <li class="key-window">"Window"</li>
      <li class="key-entrance">"Entrance and its households"</li>
      <li class="key-site">"Site and its bins"</li>
      if not left_out(project.complex, project.plan).is_empty() {
        <li class="key-left-out">"Kept site that's left out"</li>
      }
      if @shows_overlay {
        <li class="key-clearance">"Too close to a window"</li>
        <li class="key-allowed">"A site may go here"</li>
      }
    </ul>
    <label>
      <input
        type="checkbox"
        role="switch"
        checked={@shows_overlay}
        disabled={tools.tool == :pin}
        on.change={@is_overlay_on = checked}
      />
      "Show where sites may go"
    </label>
  </div>
}

pub view Overlay(complex: Complex) {
  live allowed = allowed_spots(complex)

  // A dot is as wide as its stroke, so each window's is a circle with the clearance as its radius.
  width = 2 * complex.settings.window_clearance * unit / spacing

  <path class="clearance" d={dots(complex.windows.keys())} stroke-width={width}/>
  <path class="allowed" d={dots(@allowed)}/>
}
