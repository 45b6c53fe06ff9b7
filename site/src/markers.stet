// The plan as it's drawn on the map: the walks, the entrances and the sites.
import browser
import ./complex { Complex, Entrance }
import ./grid { Spot }
import ./keeping { left_out }
import ./outlook { Outlook }
import ./plan { Plan, Site }
import ./selection { Thing, involves }
import ./shapes { polyline, unit }
import ./words { letter }

// The style sheet has this many colors for sites.
const colors = 8

pub fn color_of(position: Int) -> Int { position % colors }

// What the markers under the pointer stand for, from the top one down. The browser is asked, so
// that this goes by just what's drawn.
pub fn markers_under(event: PointerEvent) -> List<Thing> {
  document.elements_from_point(event.client_x, event.client_y).filter_map(element => {
    marker = try element.closest("[data-spot]")
    spot = Spot.from_rank(try marker.get_attribute("data-spot")?.to_int())
    if marker.matches(".entrance") { Thing.entrance(spot) } else { Thing.site(spot) }
  })
}

// With an outlook, the sites are shown as they'll be in the period.
pub view Markers(complex: Complex, plan: Plan, outlook: Outlook?, selected: Thing?) {
  for door, trip in plan.trips key door.rank() {
    <path
      class="route"
      class.faded={not involves(selected, door, trip.site)}
      data-color={plan.position_for(door).map(color_of)}
      d={polyline(trip.route)}
    />
  }
  for spot in left_out(complex, plan) key spot.rank() {
    <g
      class="left-out"
      data-spot={spot.rank()}
      transform="translate({spot.x * unit} {spot.y * unit})"
    >
      <title>"A kept site that's left out"</title>
      <circle r="11"/>
      <path d="M-5 -5l10 10m0 -10l-10 10"/>
    </g>
  }
  for door in complex.doors() key door.rank() {
    <EntranceMarker
      door={door}
      entrance={complex.entrances[door]}
      site={plan.position_for(door)}
      is_selected={selected == :entrance(door)}
    />
  }
  for position, site in plan.sites key site.spot.rank() {
    in_period = copy outlook?.sites.get(position)
    <SiteMarker
      site={site}
      position={position}
      extras={in_period?.extras else 0}
      overflows={not (in_period?.forecast else site.week).overflows().is_empty()}
      is_pinned={complex.pins.has(site.spot)}
      is_selected={selected == :site(site.spot)}
    />
  }
}

view EntranceMarker(door: Spot, entrance: Entrance, site: Int?, is_selected: Bool) {
  goes_to = if site is some(position) { "site {letter(position)}" } else { "no site" }

  <g
    class="entrance"
    class.selected={is_selected}
    class.stranded={site is none}
    data-color={site.map(color_of)}
    data-spot={door.rank()}
    transform="translate({door.x * unit} {door.y * unit})"
  >
    <title>"Entrance {entrance.name}, to {goes_to}"</title>
    <rect x="-7.5" y="-5.5" width="15" height="11" rx="3.5"/>
    <text>"{entrance.households}"</text>
  </g>
}

view SiteMarker(
  site: Site,
  position: Int,
  extras: Int,
  overflows: Bool,
  is_pinned: Bool,
  is_selected: Bool,
) {
  <g
    class="site"
    class.selected={is_selected}
    class.overflowing={overflows}
    data-color={color_of(position)}
    data-spot={site.spot.rank()}
    transform="translate({site.spot.x * unit} {site.spot.y * unit})"
  >
    <title>"Site {letter(position)}, {site.bins.with_noun("bin")}"</title>
    <circle class="halo" r="15"/>
    <path class="bin" d="M-8 -6h16l-1.6 15q-.2 1.6 -1.8 1.6h-9.2q-1.6 0 -1.8 -1.6z"/>
    <path class="bin" d="M-9.5 -6v-1.5q0 -2 2 -2h4v-2h7v2h4q2 0 2 2v1.5z"/>
    <text class="letter" y="2.4">{letter(position)}</text>
    <g class="count" transform="translate(11 9)"><circle r="5.5"/><text>"{site.bins}"</text></g>
    if extras > 0 {
      <g class="extras" transform="translate(14 -9)">
        <rect x="-8" y="-5.5" width="16" height="11" rx="5.5"/>
        <text>"+{extras}"</text>
      </g>
    }
    if is_pinned {
      <g class="plug" transform="translate(-11 9)">
        <circle r="5.5"/>
        <path d="M1 -4l-3.6 4.7h2.4l-.8 3.3l3.6 -4.7h-2.4z"/>
      </g>
    }
  </g>
}

// A site's letter in its color, for use off the map.
pub view SiteLetter(position: Int) {
  <span class="site-letter" data-color={color_of(position)}>{letter(position)}</span>
}
