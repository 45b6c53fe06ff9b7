// The map, which can be panned and zoomed.
import extra/zoomable { Zoomable }
import ./grounds { Grounds }
import ./markers { Markers }
import ./project
import ./shapes { view_box }

pub view MapView() {
  <Zoomable label="Map" class="map-frame" most={4.0}>
    <svg id="map" viewBox={view_box} role="img" aria-label="The complex">
      <Grounds complex={project.complex}/>
      <Markers complex={project.complex} plan={project.plan}/>
      <g class="scale" transform="translate(10 388)">
        <path d="M0 -2v3h100v-3"/>
        <text x="113">"50 m"</text>
      </g>
    </svg>
  </Zoomable>
}
