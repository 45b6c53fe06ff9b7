// All that the manager draws and enters. The plan is worked out from this, and is never stored.
import json { Json }
import time
import ./calendar { Calendar, ExtraPercent, Mark, Pickups }
import ./grid { Area, Spot, are_in_reading_order, in_reading_order }
import ./older { ComplexV1, upgraded }
import ./periods { Periods }
import ./waste { calendar_is_true, is_true_calendar, marked }

pub type Households = Int where 0 <= it <= 2000, "Enter 0 to 2,000 households."
pub type Grams = Int where 0 <= it <= 20_000, "Enter 0 to 20,000 grams."
pub type Meters = Int where 1 <= it <= 500, "Enter 1 to 500 meters."
pub type Bins = Int where 1 <= it <= 20, "Enter 1 to 20 bins."
pub type Sites = Int where 1 <= it <= 26, "Enter 1 to 26 sites."
pub type Kilograms = Int where 1 <= it <= 2000, "Enter 1 to 2,000 kilograms."
pub type FillGoal = Int where 10 <= it <= 100, "Enter 10 to 100 percent."
pub type SpareBins = Int where 0 <= it <= 500, "Enter 0 to 500 bins."
pub type PeriodDays = Int where 1 <= it <= 42, "Enter 1 to 42 days."
pub type PeriodStart = time.Date where 2000 <= it.year <= 2999, "Enter a year from 2000 to 2999."

pub data Building { name: Text, area: Area }

// `grams` is a household's daily waste, if it differs from the rest of the complex.
pub data Entrance { name: Text, households: Households, grams: Grams? = none }

// Bins that are already wired for power, and so have to stay where they are.
pub data Pin { bins: Bins, has_room: Bool = true }

pub data Settings {
  household_grams: Grams = 550,
  weekend_extra: ExtraPercent = 20,
  pickups: Pickups = [:monday, :wednesday, :friday],
  window_clearance: Meters = 12,
  truck_reach: Meters = 15,
  bin_kilograms: Kilograms = 100,
  fill_goal: FillGoal = 90,
  most_bins: Bins = 5,
  most_sites: Sites = 8,
  walk_goal: Meters = 90,
}

pub fn Settings.bin_grams(self) -> Int { @bin_kilograms * 1000 }

pub fn Settings.calendar(self) -> Calendar {
  claim is_true_calendar(result, self, none)

  calendar = Calendar { pickups: @pickups, weekend_extra: @weekend_extra }
  proof calendar_is_true(calendar, self, none)
  calendar
}

// A busy period, such as the kimchi-making season, and the temporary bins that can be borrowed.
pub data Period {
  name: Text = "",
  start: PeriodStart,
  days: PeriodDays = 14,
  extra: ExtraPercent = 60,
  spare_bins: SpareBins = 8,
  most_at_a_site: Bins = 2,
  // A mark stays with its date, and only counts while that's in the period's span.
  marks: Map<time.Date, Mark> = Map(),
}

pub fn Period.mark_on(self, day: Int) -> Mark? {
  claim result == marked(self, day)

  @marks.get(time.Date.from_day_number(try time.DayNumber.of(day)))
}

pub data Complex {
  name: Text = "",
  buildings: List<Building> = [],
  no_bin_areas: List<Area> = [],
  footpaths: Set<Spot> = Set(),
  truck_roads: Set<Spot> = Set(),
  // The spots of truck road where the truck comes in.
  gates: Set<Spot> = Set(),
  windows: Set<Spot> = Set(),
  entrances: Map<Spot, Entrance> = Map(),
  pins: Map<Spot, Pin> = Map(),
  settings: Settings = Settings {},
  periods: Periods = Periods(),
  // The spots of earlier layouts that the manager asked to see past.
  passed_over: List<Spot> = [],
  // The layout that was showing when a pin was last added or taken off, for the search to try too.
  remembered_layout: List<Spot> = [],
  // While "Keep these sites" is on, the spots that were showing when it was turned on.
  kept_sites: Set<Spot>? = none,
}

pub Complex is Json {
  is_saved = true
  version = 2

  // These two are saved under the names that they first had.
  remembered_layout as "kept_layout"
  kept_sites as "agreed_sites"
  fn upgrade(take older: ComplexV1) -> Complex { upgraded(older) }
}

pub fn Complex.keeps_sites(self) -> Bool { @kept_sites is not none }

// Whatever searches or lists the entrances takes them in this order.
pub fn Complex.doors(self) -> List<Spot> {
  claim every spot: Spot { result.has(spot) == @entrances.has(spot) }
  claim are_in_reading_order(result)

  in_reading_order(@entrances.keys())
}

// What all of an entrance's households throw away on an ordinary weekday.
pub fn Complex.daily_grams(self, entrance: Entrance) -> Int {
  entrance.households * (entrance.grams else @settings.household_grams)
}
