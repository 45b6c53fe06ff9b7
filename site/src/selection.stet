// The thing on the map that's being looked at.
import ./complex { Complex }
import ./drawing { building_at, nearest_touching }
import ./grid { Area, Spot }
import ./plan { Plan }
import ./project

pub type Thing = entrance(Spot) | site(Spot) | building(Area)

var chosen: Thing? = none

// Undo, another tab or a new layout can take away what was chosen.
pub live thing = if @chosen is some(thing) and exists(thing, project.complex, project.plan) {
  thing
} else {
  none
}

pub fn select(thing: Thing?) { @chosen = thing }

pub fn select_at(spot: Spot) { @chosen = thing_at(spot, project.complex, project.plan) }

// A marker is larger than its spot, so a click beside one counts. aiming.stet says why Erase and
// Pin find markers another way.
fn thing_at(spot: Spot, complex: Complex, plan: Plan) -> Thing? {
  markers = plan.sites.map(site => site.spot) + complex.entrances.keys()
  marker =
    nearest_touching(markers, spot) else return :building((try building_at(complex, spot)).area)
  if exists(:site(marker), complex, plan) { :site(marker) } else { :entrance(marker) }
}

fn exists(thing: Thing, complex: Complex, plan: Plan) -> Bool {
  match thing {
    :entrance(door) => complex.entrances.has(door)
    :site(spot) => plan.position_of(spot) is not none
    :building(area) => complex.buildings.any(building => building.area == area)
  }
}

// Whether this entrance's walk has to do with the selection, and so should stand out.
pub fn involves(selected: Thing?, door: Spot, site: Spot) -> Bool {
  match selected else return true {
    :entrance(chosen_door) => chosen_door == door
    :site(spot) => spot == site
    :building(area) => area.has(door)
  }
}
