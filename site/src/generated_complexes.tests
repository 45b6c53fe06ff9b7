// Generated complexes, for the tests that compare with a model. Everything is drawn in one small
// corner, so that things often touch.
import random { Rng }
import time
import ./calendar { Pickups, Weekday }
import ./complex { Building, Complex, Entrance, Grams, Households, Pin, Period, Settings }
import ./drawing { erase_top }
import ./grid { Area, Spot, line }
import ./keeping { with_sites_kept }
import ./periods { Periods }
import ./search { best_plan }

type Near = Int where 0 <= it <= 7
type Few = Int where 1 <= it <= 4

pub type Feature =
  | footpath(Near, Near, Near, Near)
  | truck_road(Near, Near, Near, Near)
  | gate(Near, Near)
  | building(Near, Near, Few, Few)
  | no_bin_area(Near, Near, Near, Near)
  | window(Near, Near)
  | entrance(Near, Near, Households, Grams?)
  | pin(Near, Near, Few, Bool)
  | passed_over(Near, Near)
  | remembered(Near, Near)

// Stet generates these, so they have extreme figures, and a failure is shrunk.
pub data Sketch {
  features: List<Feature>,
  has_main_road: Bool,
  settings: Settings,
  period: Period?,
}

pub fn drawn(sketch: Sketch) -> Complex {
  var complex = Complex {
    footpaths: Set.of(line(Spot(0, 5), Spot(7, 5)) + line(Spot(1, 0), Spot(1, 5))),
    settings: sketch.settings,
    periods: sketch.period.map(period => Periods.of_one(period)) else Periods(),
  }

  if sketch.has_main_road { complex.truck_roads.extend(line(Spot(0, 7), Spot(7, 7))) }
  for feature in sketch.features { add(edit complex, feature) }
  complex
}

fn add(edit complex: Complex, feature: Feature) {
  match feature {
    :footpath(x, y, to_x, to_y) => complex.footpaths.extend(line(Spot(x, y), Spot(to_x, to_y)))
    :truck_road(x, y, to_x, to_y) => complex.truck_roads.extend(line(Spot(x, y), Spot(to_x, to_y)))
    :gate(x, y) => complex.gates.add(Spot(x, y))
    :building(x, y, width, depth) => {
      area = Area.between(Spot(x, y), Spot(x + width, y + depth))
      complex.buildings.push(Building { name: "", area })
    }
    :no_bin_area(x, y, to_x, to_y) =>
      complex.no_bin_areas.push(Area.between(Spot(x, y), Spot(to_x, to_y)))
    :window(x, y) => complex.windows.add(Spot(x, y))
    :entrance(x, y, households, grams) => {
      complex.entrances[Spot(x, y)] = Entrance { name: "Door {x}-{y}", households, grams }
    }
    :pin(x, y, bins, has_room) => complex.pins[Spot(x, y)] = Pin { bins, has_room }
    :passed_over(x, y) => complex.passed_over.push(Spot(x, y))
    :remembered(x, y) => complex.remembered_layout.push(Spot(x, y))
  }
}

// A Sketch is mostly too bare for two sites to overflow at once, or to compete for a spare bin.
// These have many entrances and likely figures.
pub fn busy(seed: u32) -> Complex {
  var dice = random.new(seed), features = List<Feature>()
  for _ in 0..dice.between(12, 24) { features.push(any_feature(edit dice)) }
  (settings, period) = (any_settings(edit dice), any_period(edit dice))
  has_main_road = dice.chance(0.7)
  for _ in 0..dice.below(4) { features.push(:remembered(dice.below(8), 5)) }
  var complex = drawn(Sketch { features, has_main_road, settings, period })
  complex.gates.extend(dice.sample(complex.truck_roads.keys(), dice.below(3)))
  _ = complex.periods.replace(0, with_any_marks(edit dice, period))
  complex
}

// The marks fall on every kind of day, in the span and on both sides of it.
pub fn with_any_marks(edit dice: Rng, period: Period) -> Period {
  var marked = period
  for _ in 0..dice.below(period.days + 4) {
    date = period.start.plus_days(dice.between(-3, period.days + 8)) else continue
    marked.marks[date] = if dice.chance(0.5) { :no_truck } else { :extra_pickup }
  }

  marked
}

// Most of the busy drawings overflow whatever the truck does. These sites are lighter, and their
// period is short enough to try every set of pickups.
pub fn bookable(seed: u32) -> Complex {
  var dice = random.new(seed), complex = busy(seed)
  complex.settings.most_bins = dice.between(4, 12)
  period = Period { ..any_period(edit dice), days: dice.between(1, 7) }
  _ = complex.periods.replace(0, with_any_marks(edit dice, period))
  complex
}

// A busy drawing whose sites were kept, and which was then drawn on, erased and given new figures.
pub fn edited_since_keeping(seed: u32) -> Complex {
  var dice = random.new(seed +% 1), complex = with_sites_kept(busy(seed), best_plan(busy(seed)))
  for _ in 0..dice.below(4) { add(edit complex, any_feature(edit dice)) }
  for _ in 0..dice.below(6) { erase_top(edit complex, Spot(dice.below(8), dice.below(8))) }
  if dice.chance(0.5) { complex.settings = any_settings(edit dice) }
  complex
}

fn any_feature(edit dice: Rng) -> Feature {
  (x, y, to_x, to_y) = (dice.below(8), dice.below(8), dice.below(8), dice.below(8))
  match dice.below(20) {
    0..=4 => :footpath(x, y, to_x, to_y)
    5 => :truck_road(x, y, to_x, to_y)
    6..=7 => :building(x, y, dice.between(1, 3), 1)
    8 => :no_bin_area(x, y, to_x, y)
    9..=10 => :window(x, y)
    11 => :pin(x, 5, dice.between(1, 4), dice.chance(0.5))
    12 => :passed_over(x, 5)
    13..=14 => :entrance(x, y, dice.between(0, 120), dice.between(0, 1500))
    else => :entrance(x, y, dice.between(0, 120), none)
  }
}

fn any_settings(edit dice: Rng) -> Settings {
  days = Weekday.all.filter(_ => dice.chance(0.5))
  Settings {
    household_grams: dice.between(300, 900),
    weekend_extra: dice.between(0, 100),
    pickups: Pickups.of(days) else [:thursday],
    window_clearance: dice.between(5, 12),
    truck_reach: dice.between(10, 30),
    bin_kilograms: dice.between(30, 150),
    fill_goal: dice.between(50, 100),
    most_bins: dice.between(1, 4),
    most_sites: dice.between(1, 5),
    walk_goal: dice.between(5, 40),
  }
}

fn any_period(edit dice: Rng) -> Period {
  Period {
    start: time.Date { year: 2027, month: dice.between(11, 12), day: dice.between(1, 30) },
    days: dice.between(1, 21),
    extra: dice.between(0, 200),
    spare_bins: dice.between(0, 6),
    most_at_a_site: dice.between(1, 4),
  }
}

// A street of large entrances, with a lane to wired bins that often hold more than a new site may.
// One new site then draws too many of them, so it takes several at once to end an overflow.
pub fn pinned_lane(seed: u32) -> Complex {
  var dice = random.new(seed)
  (east, end) = (dice.between(6, 12), Spot(dice.between(1, 5), dice.between(4, 11)))
  var complex = Complex {
    footpaths: Set.of(line(Spot(0, 1), Spot(east, 1)) + line(Spot(end.x, 1), end)),
    truck_roads: Set.of(
      line(Spot(0, 3), Spot(east, 3)) + line(Spot(end.x + 2, 3), Spot(end.x + 2, end.y))
    ),
    settings: Settings {
      most_bins: dice.between(1, 3),
      most_sites: dice.between(3, 6),
      walk_goal: dice.between(20, 90),
    },
  }

  complex.pins[end] = Pin { bins: dice.between(3, 8) }
  for _ in 0..dice.between(3, 7) {
    x = dice.between(0, east)
    complex.entrances[Spot(x, 0)] = Entrance { name: "Door {x}", households: dice.between(30, 110) }
  }

  complex
}
