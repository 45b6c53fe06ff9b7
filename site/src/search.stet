// Looks for a good layout by adding, moving and dropping sites. It may miss the very best one.
import ./complex { Complex }
import ./grid { Spot }
import ./plan { Plan }
import ./scoring { Cost, Scorer }
import ./siting { allowed_spots }
import ./survey { Survey }

// A drawing that allows more spots than this is thinned out, to keep the page quick.
const most_candidates = 300

// The moves that are tried for one site, times the entrances, come to about this budget.
const move_budget = 3600
const fewest_moves = 24

pub fn best_plan(complex: Complex) -> Plan {
  claim result.keeps_rules(complex)

  survey = Survey(complex)
  Plan(complex, survey, propose(complex, survey))
}

fn propose(complex: Complex, survey: Survey) -> List<Spot> {
  spots = complex.pins.keys() + free_spots(complex, survey)
  var search = Search {
    scorer: Scorer(Complex { ..complex, passed_over: [] }, survey, spots),
    pinned: complex.pins.size,
    moves: nearby_moves(complex, spots),
  }

  var layout = search.pruned(search.grown(complex.settings.most_sites))

  // A pin changes the path that the search takes, so it may not find the last layout again.
  if not complex.kept_layout.is_empty() {
    kept = List
      .filled_by(spots.size, i => i)
      .filter(site => site < search.pinned or complex.kept_layout.has(spots[site]))
    if kept.size <= max(complex.settings.most_sites, layout.size) {
      layout = search.better_of(layout, kept)
    }
  }

  // A retry starts from the first layout, so it never overflows more or needs more sites.
  if not complex.passed_over.is_empty() {
    search.scorer = Scorer(complex, survey, spots)
    layout = search.settled(layout)
  }

  layout.map(site => spots[site])
}

fn free_spots(complex: Complex, survey: Survey) -> List<Spot> {
  allowed =
    allowed_spots(complex).filter(spot => not complex.pins.has(spot)).sorted_by(spot => spot.rank())
  if allowed.size <= most_candidates { return allowed }

  var kept = Set.of(allowed.chunks(allowed.size.ceil_div(most_candidates)).map(chunk => chunk[0]))
  for door, _ in complex.entrances {
    if survey.nearest(door, allowed) is some(trip) { kept.add(trip.site) }
  }

  kept.extend(complex.kept_layout.filter(spot => allowed.has(spot)))
  kept.keys()
}

// For each spot, the free spots that a site there may move to in one step. Scoring a move takes
// longer with more entrances, so a large complex only tries the nearest few.
fn nearby_moves(complex: Complex, spots: [Spot]) -> List<List<Int>> {
  free = List.filled_by(spots.size - complex.pins.size, i => complex.pins.size + i)
  tried = max(fewest_moves, move_budget / max(complex.entrances.size, 1))
  spots.map(from => {
    var nearest = copy free
    nearest.sort_by_int(site => from.squared_meters_to(spots[site]))
    nearest.truncate(tried)
    nearest
  })
}

// The first `pinned` candidates are the pins. Every layout begins with those, and they never move.
type Search { scorer: Scorer, pinned: Int, moves: List<List<Int>> }

// Adds one site at a time, for as long as that helps. It only goes over the limit to reach an
// entrance that has no site.
fn Search.grown(self, most_sites: Int) -> List<Int> {
  var layout = List.filled_by(@pinned, i => i)
  free = List.filled_by(@moves.size - @pinned, i => @pinned + i)
  while layout.size < most_sites {
    (site, _) = @best_addition(layout, free) else break
    larger = @settled(copy layout + [site])
    if @scorer.cost(larger) >= @scorer.cost(layout) { break }
    layout = larger
  }

  // Each of these is alone on its footpaths, so it gives the others no reason to move.
  while @best_addition(layout, free) is some((site, cost))
      and cost.stranded_entrances < @stranded(layout) {
    layout.push(site)
  }

  layout
}

// Drops any site that the others can make up for by moving.
fn Search.pruned(self, take layout: List<Int>) -> List<Int> {
  for position in @pinned..layout.size {
    if @stranded(without(layout, position)) > @stranded(layout) { continue }
    smaller = @settled(without(layout, position))
    if @scorer.cost(smaller) < @scorer.cost(layout) { return @pruned(smaller) }
  }

  layout
}

// The rival only wins if it's better once it has settled.
fn Search.better_of(self, take layout: List<Int>, rival: [Int]) -> List<Int> {
  settled = @settled(rival)
  if @scorer.cost(settled) < @scorer.cost(layout) { @pruned(settled) } else { layout }
}

// Moves one site at a time to its best spot, until none has a better one.
fn Search.settled(self, start: [Int]) -> List<Int> {
  var layout = start.list(), cost = @scorer.cost(start)
  loop {
    cost_before = cost
    for position in @pinned..layout.size {
      (site, moved_cost) =
        @best_addition(without(layout, position), @moves[layout[position]]) else continue
      if moved_cost < cost { (layout[position], cost) = (site, moved_cost) }
    }

    if cost == cost_before { return layout }
  }
}

fn Search.best_addition(self, layout: [Int], options: [Int]) -> (Int, Cost)? {
  partial = @scorer.partial(layout)
  var best: (Int, Cost)? = none
  for site in options {
    if layout.has(site) { continue }
    cost = @scorer.cost_with(partial, site)
    if best is some((_, least)) and least <= cost { continue }
    best = (site, cost)
  }

  best
}

fn Search.stranded(self, layout: [Int]) -> Int { @scorer.cost(layout).stranded_entrances }

fn without(layout: [Int], position: Int) -> List<Int> {
  layout[..position] + layout[position + 1..]
}
