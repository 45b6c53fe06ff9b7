// Spreading out from some spots finds just the pieces of road that they're in.
part of roads

spec fn is_joined_to(roads: Set<Spot>, starts: [Spot], spot: Spot) -> Bool {
  any start in starts { are_joined(roads, start, spot) }
}

spec fn has_all_around(roads: Set<Spot>, found: Set<Spot>, spot: Spot) -> Bool {
  every other: Spot {
    if roads.has(other) and are_adjacent(spot, other) { found.has(other) }
  }
}

proof fn joins_by(roads: Set<Spot>, from: Spot, to: Spot, steps: Steps) {
  require can_drive(roads, from, to, steps.count)
  claim are_joined(roads, from, to)
}

proof fn joins_itself(roads: Set<Spot>, spot: Spot) {
  require roads.has(spot)
  claim are_joined(roads, spot, spot)
}

proof fn joins_one_more(roads: Set<Spot>, from: Spot, to: Spot, next: Spot) {
  require are_joined(roads, from, to) and roads.has(next) and are_adjacent(to, next)
  claim are_joined(roads, from, next)

  prove every steps: Steps {
    if can_drive(roads, from, to, steps.count) { are_joined(roads, from, next) }
  } by {
    prove can_drive(roads, from, to, max(steps.count, 0))
    joins_by(roads, from, next, Steps { count: max(steps.count, 0) + 1 })
  }
}

proof fn joins_all_around(roads: Set<Spot>, starts: [Spot], spot: Spot) {
  require is_joined_to(roads, starts, spot)
  claim every next: Spot {
    if roads.has(next) and are_adjacent(spot, next) { is_joined_to(roads, starts, next) }
  }

  prove every start in starts {
    every next: Spot {
      if are_joined(roads, start, spot) and roads.has(next) and are_adjacent(spot, next) {
        are_joined(roads, start, next)
      }
    }
  } by {
    joins_one_more(roads, start, spot, next)
  }
}

// No drive can leave a set of spots that has all the road round each of them.
proof fn holds_whole_pieces(roads: Set<Spot>, starts: [Spot], found: Set<Spot>) {
  require every start in starts { found.has(start) }
  require every spot in found { has_all_around(roads, found, spot) }
  claim every spot: Spot {
    if is_joined_to(roads, starts, spot) { found.has(spot) }
  }

  prove every start in starts {
    every spot: Spot {
      every steps: Steps {
        if can_drive(roads, start, spot, steps.count) { found.has(spot) }
      }
    }
  } by {
    stays_inside(roads, found, start, spot, steps.count)
  }
}

proof fn stays_inside(roads: Set<Spot>, found: Set<Spot>, from: Spot, to: Spot, steps: Int) {
  require every spot in found { has_all_around(roads, found, spot) }
  require can_drive(roads, from, to, steps) and found.has(from)
  decreases steps
  claim found.has(to)

  if steps > 0 {
    prove every last: Spot {
      if can_drive(roads, from, last, steps - 1) { found.has(last) }
    } by {
      stays_inside(roads, found, from, last, steps - 1)
    }
  }
}

// The two ends of a drive are joined to the same spots.
proof fn joins_along(roads: Set<Spot>, from: Spot, a: Spot, b: Spot, steps: Int) {
  require can_drive(roads, a, b, steps)
  decreases steps
  claim are_joined(roads, from, a) == are_joined(roads, from, b)

  if steps > 0 {
    prove every last: Spot {
      if are_adjacent(last, b) and can_drive(roads, a, last, steps - 1) {
        are_joined(roads, from, a) == are_joined(roads, from, b)
      }
    } by {
      joins_along(roads, from, a, last, steps - 1)
      if are_joined(roads, from, last) { joins_one_more(roads, from, last, b) }
    }
  }
}

proof fn joins_both_or_neither(roads: Set<Spot>, from: Spot, a: Spot, b: Spot) {
  require are_joined(roads, a, b)
  claim are_joined(roads, from, a) == are_joined(roads, from, b)

  prove every steps: Steps {
    if can_drive(roads, a, b, steps.count) {
      are_joined(roads, from, a) == are_joined(roads, from, b)
    }
  } by {
    joins_along(roads, from, a, b, steps.count)
  }
}

proof fn shares_a_piece(roads: Set<Spot>, a: Spot, b: Spot, other: Spot) {
  require are_joined(roads, a, b)
  claim are_joined(roads, a, other) == are_joined(roads, b, other)

  // b is joined to itself, and so to a.
  joins_both_or_neither(roads, b, a, b)
}

proof fn piece_is_one_size(roads: Set<Spot>, start: Spot, piece: Set<Spot>) {
  require roads.has(start)
    and every spot: Spot { piece.has(spot) == are_joined(roads, start, spot) }
  claim piece.has(start) and every spot in piece { piece_size(roads, spot) == piece.size }

  counts_a_subset(roads, piece)
  prove every spot in piece { piece_size(roads, spot) == piece.size } by {
    prove every other: Spot { are_joined(roads, spot, other) == piece.has(other) } by {
      shares_a_piece(roads, start, spot, other)
    }
  }
}

proof fn counts_a_subset(roads: Set<Spot>, piece: Set<Spot>) {
  require every spot in piece { roads.has(spot) }
  claim roads.keys().count(spot => piece.has(spot)) == piece.size

  spec inside = roads.keys().filter(spot => piece.has(spot))
  pigeonhole(inside, spot => spot, piece.keys())
  pigeonhole(piece.keys(), spot => spot, inside)
}
