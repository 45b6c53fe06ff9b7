// The map, which can be drawn on, panned and zoomed.
import extra/zoomable { Zoom, Zoomable }
import ./agenda
import ./grid { Area, Spot, columns, line, rows, spacing }
import ./grounds { AreaShape, Grounds }
import ./keys
import ./legend { Overlay }
import ./markers { Markers }
import ./network { stride }
import ./project
import ./selection
import ./shapes { polyline, unit, view_box }
import ./stroke { spot_under }
import ./tools

pub view MapView(shows_period: Bool) {
  var zoom = Zoom.new()

  // The arrows move the cursor and don't pan, so the frame has to follow it.
  fn press_key(event: KeyEvent) {
    before = copy stroke.cursor
    keys.press_on_map(event)
    if stroke.cursor is some(cursor) and cursor != before { @zoom = panned_to(@zoom, cursor) }
  }

  fn press(event: PointerEvent) {
    if event.button != 0 { return }

    // A finger doesn't take the focus from a field, so an entry under the map would be lost.
    if event.touch and selection.thing is not none { Window.focus("map") }

    // With the Select tool, the frame around the map takes the rest of the gesture for panning.
    if tools.tool == :select { return select_at(spot_under(event)) }
    event.stop_propagation()
    stroke.pointer_down(event)
  }

  <Zoomable label="Map" class="map-frame" most={4.0} zoom={edit @zoom}>
    <svg
      id="map"
      class.drawing={tools.tool != :select}
      viewBox={view_box}
      tabindex="0"
      role="application"
      aria-label="The complex"
      on.keydown={press_key(event)}
      on.pointerdown={press(event)}
      on.pointermove={stroke.pointer_move(event)}
      on.pointerup={stroke.pointer_up(event)}
      on.pointercancel={stroke.give_up()}
      on.pointerleave={stroke.pointer_leave()}
    >
      <Grounds complex={project.complex}/>
      if legend.shows_overlay { <Overlay complex={project.complex}/> }
      if selection.thing is some(:building(area)) { <AreaShape area={area} class="outline"/> }
      <Markers
        complex={project.complex}
        plan={project.plan}
        outlook={if shows_period { agenda.outlook } else { none }}
        selected={selection.thing}
      />
      <g class="scale" transform="translate(10 388)">
        <path d="M0 -2v3h100v-3"/>
        <text x="113">"50 m"</text>
      </g>
      if stroke.ends is some((from, to)) { <StrokePreview from={from} to={to}/> }
    </svg>
  </Zoomable>
}

// This waits, so that a field that has just lost the focus is saved before it's taken away.
action select_at(spot: Spot) {
  restart if running

  await next_draw()
  selection.select_at(spot)
}

// Pans no further than it takes to have this spot well inside the frame.
fn panned_to(zoom: Zoom, spot: Spot) -> Zoom {
  (x, y) = ((F64(spot.x) + 0.5) / F64(columns), (F64(spot.y) + 0.5) / F64(rows))
  slack = 0.4 / zoom.scale
  Zoom.new(
    scale: zoom.scale,
    x: zoom.x.clamp(x - slack, x + slack),
    y: zoom.y.clamp(y - slack, y + slack),
  )
}

// Shows what letting go would draw, and how large it is.
view StrokePreview(from: Spot, to: Spot) {
  <g class="stroke" class.erasing={tools.tool == :erase}>
    if from != to and tools.tool.gesture == :line {
      spots = line(from, to)
      end = spots.last() else from
      <path d={polyline(spots)}/>
      <Measure at={end} text="{(spots.size - 1) * stride(from, end)} m"/>
    } else if from != to and tools.tool.gesture == :box {
      <AreaShape area={Area.between(from, to)}/>
      <Measure
        at={to}
        text="{(to.x - from.x).abs() * spacing} × {(to.y - from.y).abs() * spacing} m"
      />
    } else {
      <circle cx={to.x * unit} cy={to.y * unit} r="4"/>
    }
  </g>
}

view Measure(at: Spot, text: Str) {
  <text x={(at.x * unit).clamp(25, columns * unit - 35)} y={max(at.y * unit - 12, 4)}>{text}</text>
}
