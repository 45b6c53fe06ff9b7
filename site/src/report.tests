import ./complex { Entrance, Pin }
import ./grid { Spot }
import ./example_complexes { street }
import ./search { best_plan }

fn said_of(complex: Complex) -> List<Text> {
  problems(complex, best_plan(complex)).map(problem => problem.text)
}

test "the average walk is weighted by households" {
  // 50 households walk 5 m, 30 walk 35 m and 10 walk 5 m.
  expect totals(street(), best_plan(street()))
    == Totals { bins: 4, average_walk: 15, longest_walk: 35 }
  expect said_of(street()).is_empty()
}

test "the average walk is rounded to the nearest meter" {
  // With 31 households at Middle it's 15.2 m, and with 33 it's 15.6 m.
  (households, meters) = each((31, 15), (33, 16))
  var complex = street()
  complex.entrances[Spot(16, 9)].households = households
  expect totals(complex, best_plan(complex)).average_walk == meters
}

test "a walk that's exactly the goal isn't reported, and a misplaced pin after a good one is" {
  var complex = street()
  (complex.settings.most_sites, complex.settings.walk_goal) = (2, 35)
  complex.pins[Spot(10, 10)] = Pin { bins: 3 }
  complex.pins[Spot(40, 10)] = Pin { bins: 1 }
  complex.windows.add(Spot(41, 9))
  expect said_of(complex)
    == ["Pinned site B is too close to a window. It stays, but gets no more bins."]
}

test "each day of an overflow is named" {
  var complex = street()
  (complex.settings.most_sites, complex.settings.most_bins, complex.settings.walk_goal) =
    (1, 1, 200)
  expect said_of(complex) == [
    "Site A overflows every Tuesday (by 100 kg), Thursday (by 100 kg), Saturday (by 100 kg) and Sunday (by 200 kg).",
  ]
}

test "each site that overflows has its own warning, with one that doesn't between them" {
  var complex = street()
  (complex.settings.most_sites, complex.settings.bin_kilograms) = (3, 50)
  complex.pins[Spot(10, 10)] = Pin { bins: 1, has_room: false }
  complex.pins[Spot(16, 10)] = Pin { bins: 2, has_room: false }
  complex.pins[Spot(40, 10)] = Pin { bins: 1, has_room: false }
  expect said_of(complex) == [
    "Site A overflows every Tuesday (by 50 kg), Thursday (by 50 kg), Saturday (by 50 kg) and Sunday (by 100 kg).",
    "Site C overflows every Sunday (by 10 kg).",
  ]
}

test "an entrance without a footpath makes the plan incomplete" {
  var complex = street()
  complex.entrances[Spot(5, 5)] = Entrance { name: "Annex", households: 7 }
  expect said_of(complex) == [
    "This plan is incomplete. No footpath leads from Annex to a spot where a site may go, which leaves out 7 households. A spot won't do if it's too close to a window, or beyond the truck's reach, or not on a footpath, or in a building, a doorway or the truck's lane, or in a no-bin area.",
  ]
}

test "entrances whose only footpath is on the truck's road are told so" {
  [said] =
    said_of(Complex { ..street(), truck_roads: street().footpaths }) else panic("one warning")
  expect said.contains("the truck's lane")
  expect not said.contains("to a spot that's clear of windows and in the truck's reach")
}

test "misplaced pins, long walks and a broken limit are all reported" {
  var complex = street()
  complex.settings.most_sites = 1
  complex.windows.add(Spot(12, 9))
  complex.pins[Spot(12, 10)] = Pin { bins: 3 }
  complex.pins[Spot(24, 10)] = Pin { bins: 1 }
  expect said_of(complex) == [
    "Pinned site A is too close to a window. It stays, but gets no more bins.",
    "The walk is over your 70 m goal from East (85 m).",
    "Keeping every pin and reaching every entrance takes 2 sites, which is over your limit of 1.",
  ]
}
