// Every entrance in one table, to enter its households and see where it goes.
import fields
import extra/data_table
import ./entrance_fields { GramsInput, HouseholdsInput }
import ./grid { Spot }
import ./markers { SiteLetter }
import ./project
import ./selection

// The table sorts by these fields. The door's rank identifies the row.
data Row { rank: Int, name: Text, households: Int, grams: Int, site: Int?, meters: Int? }
Row is fields.Fields

const columns = [
  data_table.column("name", "Entrance", width: 92),
  data_table.column("households", "Households", width: 100, numeric: true),
  data_table.column("grams", "Grams", width: 80, numeric: true),
  data_table.column("site", "Site", width: 56),
  data_table.column("meters", "Walk", width: 64, numeric: true),
]

pub view EntrancesPanel() {
  live rows = project.complex.doors().map(door => {
    entrance = project.complex.entrances[door]
    Row {
      rank: door.rank(),
      name: entrance.name,
      households: entrance.households,
      grams: entrance.grams else project.complex.settings.household_grams,
      site: project.plan.position_for(door),
      meters: project.plan.trips.get(door)?.meters,
    }
  })

  live table =
    data_table.table(@rows, row => "{row.rank}", columns, default_sort: "name", is_paged: false)

  <p class="muted">
    "Enter each entrance's households. Leave its grams blank to use the daily waste in Settings."
  </p>
  <data_table.Table
    table={@table}
    label="Entrances"
    class="entrances"
    cards={false}
    empty="Draw an entrance on the map, and it will be listed here."
  >
    view cell(row, field) { <Cell row={row} field={field}/> }
  </data_table.Table>
}

view Cell(row: Row, field: Str) {
  door = Spot.from_rank(row.rank)
  entrance = project.complex.entrances.get(door) else return

  match field {
    "name" => <button class="link" on.click={selection.select(:entrance(door))}>{row.name}</button>
    "households" => <HouseholdsInput
      label="Households at {row.name}"
      door={door}
      entrance={entrance}
    />
    "grams" => <GramsInput label="Grams at {row.name}" door={door} entrance={entrance}/>
    "site" => if row.site is some(position) {
      <SiteLetter position={position}/>
    } else {
      <span class="danger">"None"</span>
    }
    else => if row.meters is some(meters) {
      <span class.warning={meters > project.complex.settings.walk_goal}>"{meters} m"</span>
    }
  }
}
