// An entrance's figures, which can be entered under the map or in the table.
import ./complex { Entrance }
import ./field { FigureInput }
import ./grid { Spot }
import ./project

// Another tab may have removed the entrance since its field was drawn.
pub fn change_entrance(door: Spot, change: fn(edit Entrance)) {
  project.change(it => if edit it.entrances.get(door) is some(entrance) { change(edit entrance) })
}

pub view HouseholdsInput(label: Str, door: Spot, entrance: Entrance) {
  <FigureInput
    label={label}
    range={:households}
    figure={entrance.households}
    on.enter={change_entrance(door, it => it.households = value)}
  />
}

// If this is left blank, the entrance follows the figure in Settings.
pub view GramsInput(label: Str, door: Spot, entrance: Entrance) {
  <FigureInput
    label={label}
    range={:grams}
    figure={entrance.grams}
    fallback={project.complex.settings.household_grams}
    on.enter={change_entrance(door, it => it.grams = value)}
    on.clear={change_entrance(door, it => it.grams = none)}
  />
}
