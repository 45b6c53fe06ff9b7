// Looks for a good layout by adding, moving and dropping sites. It may miss the very best one.
import ./complex { Complex }
import ./grid { Spot }
import ./plan { Plan }
import ./scoring { Scorer }
import ./siting { allowed_spots }
import ./survey { Survey }

// A drawing that allows more spots than this is thinned out, to keep the page quick.
const most_candidates = 300

pub fn best_plan(complex: Complex) -> Plan {
  claim result.keeps_rules(complex)

  survey = Survey(complex)
  Plan(complex, survey, propose(complex, survey))
}

fn propose(complex: Complex, survey: Survey) -> List<Spot> {
  spots = complex.pins.keys() + free_spots(complex, survey)
  var search = Search {
    scorer: Scorer(Complex { ..complex, passed_over: [] }, survey, spots),
    pinned: complex.pins.size,
  }

  var layout = search.pruned(search.grown(complex.settings.most_sites))

  // A pin changes the path that the search takes, so it may not find the last layout again.
  if not complex.kept_layout.is_empty() {
    kept = List
      .filled_by(spots.size, i => i)
      .filter(site => site < search.pinned or complex.kept_layout.has(spots[site]))
    if kept.size <= max(complex.settings.most_sites, layout.size) {
      layout = search.better_of(layout, kept)
    }
  }

  // A retry starts from the first layout, so it never overflows more or needs more sites.
  if not complex.passed_over.is_empty() {
    search.scorer = Scorer(complex, survey, spots)
    layout = search.settled(layout)
  }

  layout.map(site => spots[site])
}

fn free_spots(complex: Complex, survey: Survey) -> List<Spot> {
  allowed =
    allowed_spots(complex).filter(spot => not complex.pins.has(spot)).sorted_by(spot => spot.rank())
  if allowed.size <= most_candidates { return allowed }

  var kept = Set.of(allowed.chunks(allowed.size.ceil_div(most_candidates)).map(chunk => chunk[0]))
  for door, _ in complex.entrances {
    if survey.nearest(door, allowed) is some(trip) { kept.add(trip.site) }
  }

  kept.extend(complex.kept_layout.filter(spot => allowed.has(spot)))
  kept.keys()
}

// The first `pinned` candidates are the pins. Every layout begins with those, and they never move.
type Search { scorer: Scorer, pinned: Int }

// Adds one site at a time, for as long as that helps. It only goes over the limit to reach an
// entrance that has no site.
fn Search.grown(self, most_sites: Int) -> List<Int> {
  var layout = List.filled_by(@pinned, i => i)
  while layout.size < most_sites {
    (site, _) = @scorer.prospect(layout).addition else break
    larger = @settled(copy layout + [site])
    if @scorer.cost(larger) >= @scorer.cost(layout) { break }
    layout = larger
  }

  // Each of these is alone on its footpaths, so it gives the others no reason to move.
  while @scorer.prospect(layout).addition is some((site, cost))
      and cost.stranded_entrances < @stranded(layout) {
    layout.push(site)
  }

  layout
}

// Drops any site that the others can make up for by moving.
fn Search.pruned(self, take layout: List<Int>) -> List<Int> {
  for position in @pinned..layout.size {
    if @stranded(without(layout, position)) > @stranded(layout) { continue }
    smaller = @settled(without(layout, position))
    if @scorer.cost(smaller) < @scorer.cost(layout) { return @pruned(smaller) }
  }

  layout
}

// The rival only wins if it's better once it has settled.
fn Search.better_of(self, take layout: List<Int>, rival: [Int]) -> List<Int> {
  settled = @settled(rival)
  if @scorer.cost(settled) < @scorer.cost(layout) { @pruned(settled) } else { layout }
}

// Moves each site in turn to its best spot, or drops it, until none of that helps.
fn Search.settled(self, start: [Int]) -> List<Int> {
  var layout = start.list(), cost = @scorer.cost(start), position = @pinned, in_place = 0
  while in_place < layout.size - @pinned {
    if position == layout.size { position = @pinned }
    rest = @scorer.prospect(without(layout, position))
    if rest.addition is some((site, moved)) and moved < min(cost, rest.cost) {
      (layout[position], cost, in_place) = (site, moved, 1)
      position += 1
    } else if rest.cost < cost {
      layout.remove(position)
      (cost, in_place) = (rest.cost, 0)
    } else {
      in_place += 1
      position += 1
    }
  }

  layout
}

fn Search.stranded(self, layout: [Int]) -> Int { @scorer.cost(layout).stranded_entrances }

fn without(layout: [Int], position: Int) -> List<Int> {
  layout[..position] + layout[position + 1..]
}
