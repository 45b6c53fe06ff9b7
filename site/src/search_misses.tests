// Compares the search with trying every layout. README.md gives these figures.
import ./complex { Complex }
import ./generated_complexes { busy, pinned_lane }
import ./scoring { Cost, Scorer, cost_of }
import ./search { best_plan }
import ./siting { allowed_spots }
import ./survey { Survey }

// The least cost of this layout with up to `room` more sites, from those numbered `from..until`.
fn least_cost(scorer: Scorer, edit layout: List<Int>, from: Int, until: Int, room: Int) -> Cost {
  var least = scorer.cost(layout)
  if room <= 0 { return least }
  for site in from..until {
    layout.push(site)
    least = min(least, least_cost(scorer, edit layout, site + 1, until, room - 1))
    _ = layout.pop()
  }

  least
}

type Miss = avoidable_overflow | more_overflow | longer_walks | more_sites

// How the plan falls short of the best layout, if it does in more than its total walk.
fn miss_in(complex: Complex) -> Miss? {
  pins = complex.pins.keys()
  spots = copy pins + allowed_spots(complex).filter(spot => not pins.has(spot))
  found = cost_of(complex, best_plan(complex))
  var layout = List.filled_by(pins.size, i => i)
  room = max(complex.settings.most_sites, found.sites) - pins.size
  best =
    least_cost(Scorer(complex, Survey(complex), spots), edit layout, pins.size, spots.size, room)
  expect found >= best and found.stranded_entrances == best.stranded_entrances
  if found.overflow > best.overflow {
    return if best.overflow == 0 { :avoidable_overflow } else { :more_overflow }
  }

  if found.walking_beyond_goal > best.walking_beyond_goal { return :longer_walks }
  if found.sites > best.sites { :more_sites } else { none }
}

// The misses in the first drawings of one kind, by their seeds.
fn misses(drawing: fn(u32) -> Complex, count: u32) -> List<(u32, Miss)> {
  var found = List<(u32, Miss)>()
  for seed in 0..count {
    complex = Complex { ..drawing(seed), passed_over: [], remembered_layout: [] }
    if miss_in(complex) is some(miss) { found.push((seed, miss)) }
  }

  found
}

// The search may miss now and then, so these keep to the same drawings.
test "a better layout exists for just 2 of 3,000 busy drawings, and it overflows too" {
  set_time_limit(120s)
  expect misses(busy, 3000) == [(1126, :more_overflow), (1803, :more_overflow)]
}

test "no better layout exists for 1,000 drawings whose pin is at the end of a lane" {
  set_time_limit(120s)
  expect misses(pinned_lane, 1000) == []
}
