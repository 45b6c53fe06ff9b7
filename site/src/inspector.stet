// The strip under the map, which shows what's selected and lets it be changed.
import unicode
import ./complex { Building, Entrance }
import ./drawing
import ./entrance_fields { GramsInput, HouseholdsInput, change_entrance }
import ./field { FigureInput }
import ./grid { Spot }
import ./layouts { change_pin }
import ./markers { SiteLetter }
import ./plan { Site }
import ./project
import ./selection { Thing }
import ./words { letter, listed }

pub view Inspector(thing: Thing) {
  <section class="inspector" aria-label="Selection">
    match thing {
      :entrance(door) => {
        entrance = project.complex.entrances.get(door) else return
        <EntranceDetails door={door} entrance={entrance}/>
      }
      :building(area) => {
        building = project.complex.buildings.first_where(it => it.area == area) else return
        <BuildingDetails building={building}/>
      }
      :site(spot) => {
        position = project.plan.position_of(spot) else return
        <SiteDetails site={project.plan.sites[position]} position={position}/>
      }
    }
  </section>
}

view EntranceDetails(door: Spot, entrance: Entrance) {
  <NameField
    label="Entrance name"
    name={entrance.name}
    on.rename={change_entrance(door, it => it.name = value)}
  />
  <label>"Households" <HouseholdsInput label="Households" door={door} entrance={entrance}/></label>
  <label>
    "Grams each a day" <GramsInput label="Grams each a day" door={door} entrance={entrance}/>
  </label>
  <p class="about">
    if project.plan.position_for(door) is some(position) {
      "Walks {project.plan.trips[door].meters} m to "
      <SiteLetter position={position}/>
    } else {
      <span class="danger">"Can't walk to any site"</span>
    }
  </p>
  <button on.click={project.change(it => drawing.remove_entrance(edit it, door))}>"Remove"</button>
}

view BuildingDetails(building: Building) {
  fn rename(name: Str) {
    project.change(
      it => for edit other in it.buildings {
        if other.area == building.area { other.name = name }
      }
    )
  }

  <NameField label="Building name" name={building.name} on.rename={rename(value)}/>
  <p class="about">"No site goes in a building, and the truck can't reach through one."</p>
  <button on.click={project.change(it => drawing.remove_building(edit it, building.area))}>
    "Remove"
  </button>
}

// A name that's left blank goes back to what it was.
view NameField(label: Str, name: Str, on.rename: Text) {
  <label>
    {label}
    <input
      maxlength="24"
      value={name}
      on.change={if not value.is_blank() { on.rename(unicode.trim(value)) }}
    />
  </label>
}

view SiteDetails(site: Site, position: Int) {
  complex = project.complex
  served = complex.doors().filter(door => project.plan.position_for(door) == position)

  <p class="about">
    <strong>"Site {letter(position)}"</strong>
    if served.is_empty() {
      " is nobody's nearest site."
    } else {
      " serves {listed(served.map(door => complex.entrances[door].name))}."
    }
    if nearest_meters(site.spot, complex.windows) is some(meters) {
      " The nearest window is {meters} m away."
    }
  </p>
  if complex.pins.get(site.spot) is some(pin) {
    <label>
      "Wired bins"
      <FigureInput
        label="Wired bins"
        range={:bins}
        figure={pin.bins}
        on.enter={change_pin(site.spot, it => it.bins = value)}
      />
    </label>
    <label>
      <input
        type="checkbox"
        checked={pin.has_room}
        on.change={change_pin(site.spot, it => it.has_room = checked)}
      />
      "Room for more"
    </label>
    <button on.click={layouts.unpin(site.spot)}>"Unpin"</button>
  } else {
    <button on.click={layouts.pin(site)}>"Pin here"</button>
  }
}

// This rounds down, so that a site that's too close never seems far enough.
fn nearest_meters(spot: Spot, others: Set<Spot>) -> Int? {
  (try others.map(other => spot.squared_meters_to(other)).min()).isqrt()
}
