import ./complex { Entrance }
import ./grid { line }

// A U of footpath, with an entrance at the top of its western arm.
fn horseshoe() -> Survey {
  footpaths =
    line(Spot(0, 1), Spot(0, 6)) + line(Spot(0, 6), Spot(2, 6)) + line(Spot(2, 6), Spot(2, 0))
  var complex = Complex { footpaths: Set.of(footpaths) }
  complex.entrances[Spot(0, 0)] = Entrance { name: "A", households: 1 }
  Survey(complex)
}

test "the nearest site is the one that's nearest by footpath, and not as the crow flies" {
  trip = horseshoe().nearest(Spot(0, 0), [Spot(2, 0), Spot(0, 5)]) else panic("no trip")
  expect trip.site == Spot(0, 5) and trip.meters == 25
  expect horseshoe().meters(Spot(0, 0), Spot(2, 0)) == 70
}

test "an entrance has no trip if no footpath leads to a site" {
  expect horseshoe().nearest(Spot(0, 0), [Spot(9, 9)]) is none
  expect horseshoe().nearest(Spot(0, 0), []) is none
}
