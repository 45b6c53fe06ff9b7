// The made-up complex that the first visit opens with.
import ./complex { Building, Complex, Entrance, Households }
import ./grid { Area, Spot, line }

pub fn sample() -> Complex {
  var complex = Complex {
    name: "Eunhaeng Village",
    no_bin_areas: [Area.between(Spot(25, 14), Spot(36, 24))],
    truck_roads: lines([(0, 37, 59, 37), (20, 37, 20, 11), (6, 11, 54, 11), (41, 11, 41, 22)]),
    gates: Set.of([Spot(0, 37)]),
    footpaths: lines([
      (3, 8, 57, 8), (3, 21, 23, 21), (38, 21, 57, 21), (3, 34, 57, 34),
      (17, 8, 17, 34), (23, 8, 23, 26), (38, 8, 38, 26), (39, 26, 39, 34), (23, 26, 39, 26),
      (23, 21, 27, 21), (27, 21, 32, 16), (32, 16, 38, 16),
    ]),
  }

  add_block(edit complex, "101", 2, 2, [40, 40, 40])
  add_block(edit complex, "102", 24, 2, [50, 50, 50])
  add_block(edit complex, "103", 45, 2, [50, 40, 40])
  add_block(edit complex, "104", 2, 15, [36, 36, 30])
  add_block(edit complex, "105", 45, 15, [44, 44, 44])
  add_block(edit complex, "106", 2, 28, [24, 30, 30])
  add_block(edit complex, "107", 24, 28, [30, 30, 30])
  add_block(edit complex, "108", 45, 28, [36, 30, 24])
  complex
}

fn lines(ends: [(Int, Int, Int, Int)]) -> Set<Spot> {
  Set.of(ends.flat_map(((x, y, to_x, to_y)) => line(Spot(x, y), Spot(to_x, to_y))))
}

// A slab block, 60 m long, with windows along both long walls and entrances on the south one.
fn add_block(edit complex: Complex, name: Str, west: Int, north: Int, stairwells: [Households]) {
  (east, south) = (west + 12, north + 4)
  complex.buildings.push(Building {
    name,
    area: Area.between(Spot(west, north), Spot(east, south)),
  })

  complex.windows.extend(line(Spot(west + 1, north), Spot(east - 1, north)))
  for i, households in stairwells {
    x = west + 2 + i * 4
    complex.entrances[Spot(x, south)] = Entrance { name: "{name}-{i + 1}", households }
    complex.footpaths.add(Spot(x, south + 1))
    complex.windows.extend([Spot(x - 1, south), Spot(x + 1, south)])
  }
}
