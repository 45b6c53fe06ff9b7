// Complexes and periods for the tests to share, whose figures are easy to work out by hand.
import time
import ./complex { Complex, Entrance, Period, Settings }
import ./grid { Spot, line }
import ./sample { sample }

// One footpath runs along row 10, from column 10 to column 40, with a truck road 10 m south of it.
// Three entrances stand just north of it. A household throws away 1 kg on any day, and the truck
// comes on Monday, Wednesday and Friday, so Sunday evening has three days' waste.
pub fn street() -> Complex {
  var complex = Complex {
    name: "Test street",
    footpaths: Set.of(line(Spot(10, 10), Spot(40, 10))),
    truck_roads: Set.of(line(Spot(10, 12), Spot(40, 12))),
    settings: Settings { household_grams: 1000, weekend_extra: 0, fill_goal: 100, walk_goal: 70 },
  }

  complex.entrances[Spot(10, 9)] = Entrance { name: "West", households: 50 }
  complex.entrances[Spot(16, 9)] = Entrance { name: "Middle", households: 30 }
  complex.entrances[Spot(40, 9)] = Entrance { name: "East", households: 10, grams: 2000 }
  complex
}

// Each end of a long footpath has an entrance, and a truck road of its own. The western is longer.
pub fn two_roads() -> Complex {
  var complex = Complex {
    footpaths: Set.of(line(Spot(5, 10), Spot(45, 10))),
    truck_roads: Set.of(line(Spot(0, 13), Spot(10, 13)) + line(Spot(43, 13), Spot(47, 13))),
  }

  complex.entrances[Spot(5, 9)] = Entrance { name: "West", households: 50 }
  complex.entrances[Spot(45, 9)] = Entrance { name: "East", households: 50 }
  complex
}

// The sample, with one spot of road behind block 104 that's cut off from the rest.
pub fn with_cut_off_road() -> Complex {
  var complex = sample()
  (complex.settings.window_clearance, complex.settings.walk_goal) = (10, 60)
  complex.truck_roads.add(Spot(8, 23))
  complex
}

pub fn in_2027(month: Int, day: Int) -> time.Date {
  time.Date.of(2027, month, day) else panic("no such date")
}

pub fn sample_with(periods: [Period]) -> Complex {
  var complex = sample()
  for period in periods { _ = complex.periods.add(period) }
  complex
}

pub fn chuseok() -> Period {
  Period { name: "Chuseok", start: in_2027(9, 14), days: 3, extra: 50, spare_bins: 0 }
}

pub fn kimchi_season(extra: Int) -> Period {
  Period { name: "Kimchi season", start: in_2027(11, 20), extra }
}

pub fn without_truck(period: Period, month: Int, days: [Int]) -> Period {
  var marked = period
  for day in days { marked.marks[in_2027(month, day)] = :no_truck }
  marked
}
