// Compares whole plans with a slow, plain model that shares none of their code.
import ./calendar { Pickups, Weekday }
import ./complex { Complex, Entrance, Pin, Settings }
import ./grid { Spot, line }
import ./search { best_plan }

// Everything is drawn in one small corner, so that things often touch.
type Near = Int where 0 <= it <= 7
type Few = Int where 1 <= it <= 4
type Crowd = Int where 0 <= it <= 120

type Mark =
  | footpath(Near, Near, Near, Near)
  | window(Near, Near)
  | entrance(Near, Near, Crowd)
  | pin(Near, Near, Few, Bool)

fn drawn(marks: [Mark], pickups: Pickups, most_sites: Few) -> Complex {
  var complex = Complex {
    footpaths: Set.of(line(Spot(0, 5), Spot(7, 5)) + line(Spot(1, 0), Spot(1, 5))),
    truck_roads: Set.of(line(Spot(0, 7), Spot(7, 7))),
    settings: Settings { pickups, most_sites, most_bins: 2, walk_goal: 15, window_clearance: 8 },
  }

  for mark in marks {
    match mark {
      :footpath(x, y, to_x, to_y) => complex.footpaths.extend(line(Spot(x, y), Spot(to_x, to_y)))
      :window(x, y) => complex.windows.add(Spot(x, y))
      :entrance(x, y, households) => complex.entrances[Spot(x, y)] = Entrance {
        name: "",
        households,
      }
      :pin(x, y, bins, has_room) => complex.pins[Spot(x, y)] = Pin { bins, has_room }
    }
  }

  complex
}

// Tries every pair of spots, over and over, until no walk gets shorter.
fn walks_from(complex: Complex, door: Spot) -> Map<Spot, Int> {
  ground = Set.of(complex.footpaths.keys() + complex.entrances.keys())
  var meters = Map.of([door], spot => (spot, 0))
  loop {
    before = copy meters
    for from, so_far in before {
      for to in ground {
        corners = [Spot(from.x, to.y), Spot(to.x, from.y)]
        step = match ((from.x - to.x).abs(), (from.y - to.y).abs()) {
          (0, 1) | (1, 0) => 5
          (1, 1) if not corners.any(corner => ground.has(corner)) => 7
          else => continue
        }

        meters[to] = min(meters.get(to) else 9999, so_far + step)
      }
    }

    if meters == before { return meters }
  }
}

// Fills the bins day by day for two weeks, and gives the second week's evenings.
fn evenings(pickups: Pickups, households: Int) -> List<Int> {
  var grams = 0, seen = List<Int>()
  for day in 0..14 {
    if pickups.has(Weekday.all[day % 7]) { grams = 0 }
    grams += households * if day % 7 >= 5 { 660 } else { 550 }
    if day >= 7 { seen.push(grams) }
  }

  seen
}

test "a plan agrees with the model" (marks: List<Mark>, pickups: Pickups, most_sites: Few) {
  complex = drawn(marks, pickups, most_sites)
  plan = best_plan(complex)

  var served = Map<Spot, Int>()
  for door, entrance in complex.entrances {
    meters = walks_from(complex, door)
    in_reach = plan.sites.map(site => site.spot).filter(spot => meters.has(spot))
    nearest = in_reach.min_by(spot => (meters[spot], spot.y, spot.x))
    expect plan.trips.get(door)?.site == nearest
    if nearest is some(spot) {
      expect plan.trips[door].meters == meters[spot]
      served.get_or_insert(spot, 0) += entrance.households
    }
  }

  for site in plan.sites {
    expect site.households == (served.get(site.spot) else 0)
    expected = evenings(pickups, site.households)
    expect site.week.evenings.map(evening => evening.grams) == expected
    expect site.week.overflows().map(evening => evening.grams)
      == expected.filter(grams => grams > site.bins * 100_000)

    // A proposed site is never left without anyone to use it.
    expect complex.pins.has(site.spot) or served.has(site.spot)
  }
}
