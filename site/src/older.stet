// A drawing as it was saved when it had one kimchi season in place of its busy periods.
import json { Json }
import ./calendar { ExtraPercent }
import ./complex {
  Bins, Building, Complex, Entrance, Period, PeriodDays, PeriodStart, Pin, Settings, SpareBins,
}
import ./grid { Area, Spot }
import ./period { season_name }
import ./periods { Periods }

pub data Season {
  start: PeriodStart,
  days: PeriodDays = 14,
  extra: ExtraPercent = 60,
  spare_bins: SpareBins = 8,
  most_at_a_site: Bins = 2,
}

pub data ComplexV1 {
  name: Text = "",
  buildings: List<Building> = [],
  no_bin_areas: List<Area> = [],
  footpaths: Set<Spot> = Set(),
  truck_roads: Set<Spot> = Set(),
  gates: Set<Spot> = Set(),
  windows: Set<Spot> = Set(),
  entrances: Map<Spot, Entrance> = Map(),
  pins: Map<Spot, Pin> = Map(),
  settings: Settings = Settings {},
  season: Season? = none,
  passed_over: List<Spot> = [],
  remembered_layout: List<Spot> = [],
}

pub ComplexV1 is Json { remembered_layout as "kept_layout" }

pub fn upgraded(older: ComplexV1) -> Complex {
  Complex {
    name: older.name,
    buildings: older.buildings,
    no_bin_areas: older.no_bin_areas,
    footpaths: older.footpaths,
    truck_roads: older.truck_roads,
    gates: older.gates,
    windows: older.windows,
    entrances: older.entrances,
    pins: older.pins,
    settings: older.settings,
    periods: older.season.map(season => Periods.of_one(period_of(season))) else Periods(),
    passed_over: older.passed_over,
    remembered_layout: older.remembered_layout,
  }
}

fn period_of(season: Season) -> Period {
  Period {
    name: season_name,
    start: season.start,
    days: season.days,
    extra: season.extra,
    spare_bins: season.spare_bins,
    most_at_a_site: season.most_at_a_site,
  }
}
