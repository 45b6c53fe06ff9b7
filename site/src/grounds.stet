// The layers of the map that the manager has drawn.
import ./complex { Complex }
import ./grid { Area }
import ./network { ground_of }
import ./roads { truck_stops }
import ./shapes { links, unit }

pub view Grounds(complex: Complex) {
  live stops = truck_stops(complex)
  live joined = links(@stops)
  live unused = links(complex.truck_roads.difference(@stops))
  live footpaths = links(ground_of(complex))

  <defs>
    <pattern id="grid" x="-5" y="-5" width={unit} height={unit} patternUnits="userSpaceOnUse">
      <circle class="grid-dot" cx="5" cy="5" r="0.5"/>
    </pattern>
    <pattern id="trees" width="44" height="38" patternUnits="userSpaceOnUse">
      <circle class="tree" cx="10" cy="10" r="6"/>
      <circle class="tree ginkgo" cx="32" cy="28" r="5"/>
      <circle class="tree" cx="35" cy="7" r="2.5"/>
    </pattern>
    <pattern
      id="stripes"
      width="4"
      height="4"
      patternUnits="userSpaceOnUse"
      patternTransform="rotate(45)"
    >
      <rect class="stripe-gap" width="4" height="4"/>
      <rect class="stripe" width="1.6" height="4"/>
    </pattern>
  </defs>
  <rect x="-5" y="-5" width="100%" height="100%" fill="url(#grid)"/>
  for i, area in complex.no_bin_areas key i {
    <AreaShape area={area} class="no-bin-area"/>
    <AreaShape area={area} fill="url(#trees)"/>
  }
  <path class="road" d={@joined}/>
  <path class="road-line" d={@joined}/>
  for i, building in complex.buildings key i {
    area = building.area
    <g class="building">
      <AreaShape area={area} class="shadow"/>
      <AreaShape area={area} class="roof"/>
      <text x={(area.west + area.east) * unit / 2} y={(area.north + area.south) * unit / 2 - 2}>
        {building.name}
      </text>
    </g>
  }

  // This goes over the buildings, so that the road under one can be found.
  <path class="cut-off" d={@unused} stroke="url(#stripes)"/>
  <path class="footpath-edge" d={@footpaths}/>
  <path class="footpath" d={@footpaths}/>
  <path class="window" d={shapes.dots(complex.windows.keys())}/>
  for gate in complex.gates key gate.rank() {
    <g class="gate" transform="translate({gate.x * unit} {gate.y * unit})">
      <title>"Truck gate"</title>
      <rect x="-5" y="-8" width="10" height="16" rx="2.5"/>
      <path d="M-2.5 -5v10M2.5 -5v10M-2.5 -2h5M-2.5 2h5"/>
    </g>
  }
}

// An area that's only a line or a spot still needs some size to be seen.
pub view AreaShape(area: Area, ...rect) {
  <rect
    x={area.west * unit - 1}
    y={area.north * unit - 1}
    width={(area.east - area.west) * unit + 2}
    height={(area.south - area.north) * unit + 2}
    rx="2"
    ...
  />
}
