// An entrance's figures, which can be entered under the map or in the table.
import ./complex { Entrance }
import ./grid { Spot }
import ./project

// Another tab may have removed the entrance since its field was drawn.
pub fn change_entrance(door: Spot, change: fn(edit Entrance)) {
  project.change(it => if edit it.entrances.get(door) is some(entrance) { change(edit entrance) })
}

pub view HouseholdsInput(door: Spot, entrance: Entrance, ...input) {
  <input
    inputmode="numeric"
    value={entrance.households}
    on.change={change_entrance(door, it => it.households = value)}
    ...
  />
}

// If this is left blank, the entrance follows the figure in Settings.
pub view GramsInput(door: Spot, entrance: Entrance, ...input) {
  <input
    inputmode="numeric"
    placeholder="{project.complex.settings.household_grams}"
    value={entrance.grams}
    on.change={change_entrance(door, it => it.grams = value)}
    ...
  />
}
