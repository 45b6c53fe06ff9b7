import random
import ./complex { Entrance }
import ./generated_complexes { busy }
import ./grid { line }

// A U of footpath, with an entrance at the top of its western arm.
fn horseshoe() -> Survey {
  footpaths =
    line(Spot(0, 1), Spot(0, 6)) + line(Spot(0, 6), Spot(2, 6)) + line(Spot(2, 6), Spot(2, 0))
  var complex = Complex { footpaths: Set.of(footpaths) }
  complex.entrances[Spot(0, 0)] = Entrance { name: "A", households: 1 }
  Survey(complex)
}

test "the nearest site is the one that's nearest by footpath, and not as the crow flies" {
  trip = horseshoe().nearest(Spot(0, 0), [Spot(2, 0), Spot(0, 5)]) else panic("no trip")
  expect trip.site == Spot(0, 5) and trip.meters == 25
  expect horseshoe().meters(Spot(0, 0), Spot(2, 0)) == 70
}

test "an entrance has no trip if no footpath leads to a site" {
  expect horseshoe().nearest(Spot(0, 0), [Spot(9, 9)]) is none
  expect horseshoe().nearest(Spot(0, 0), []) is none
}

test "widening a diagonal footpath, or putting doors on it, doesn't send anyone elsewhere" {
  // The site down the diagonal is 70 m from the door, and the one along the top is 75 m.
  door = Spot(20, 0)
  var complex = Complex { footpaths: Set.of(line(door, Spot(30, 10)) + line(door, Spot(5, 0))) }
  complex.entrances[door] = Entrance { name: "A", households: 1 }
  if each(true, false) {
    complex.footpaths.extend(line(Spot(21, 0), Spot(31, 10)))
  } else {
    for beside in [Spot(24, 3), Spot(28, 7)] {
      complex.entrances[beside] = Entrance { name: "B", households: 1 }
    }
  }

  trip = Survey(complex).nearest(door, [Spot(5, 0), Spot(30, 10)]) else panic("no trip")
  expect trip.site == Spot(30, 10) and trip.meters == 70
}

test "a straight footpath is as long as it was drawn, whatever is around it" (seed: u32) {
  var complex = busy(seed), dice = random.new(seed)
  door = Spot(dice.below(8), dice.below(8))
  spots = line(door, Spot(dice.below(8), dice.below(8)))
  end = spots[spots.size - 1]
  is_diagonal = door.x != end.x and door.y != end.y

  // A shorter diagonal can't be told from a jog in a footpath.
  if is_diagonal and spots.size < 4 { return }
  complex.footpaths.extend(spots)
  complex.entrances[door] = Entrance { name: "A", households: 1 }
  expect Survey(complex).meters(door, end) == (spots.size - 1) * if is_diagonal { 7 } else { 5 }
}
