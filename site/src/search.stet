// Looks for a good layout by adding, moving and dropping sites, and then by shaking up a few at a
// time. It may miss the very best one.
import random { Rng }
import ./complex { Complex }
import ./grid { Spot, in_reading_order }
import ./keeping { honors_kept_sites }
import ./plan { Plan }
import ./scoring { Scorer }
import ./siting { allowed_spots }
import ./survey { Survey }

// A drawing that allows more spots than this is thinned out, to keep the page quick.
const most_candidates = 300

// A shake takes longer with more entrances and more spots, so a large drawing gets fewer. The
// shakes, times those two, come to about this budget.
const shake_budget = 1_000_000
const fewest_shakes = 8
const most_shakes = 50

// A shake takes away up to this many sites.
const most_removed = 3

// Sites that are kept take the place of the search. Like any proposals, they have to keep the
// rules.
pub fn best_plan(complex: Complex) -> Plan {
  claim result.keeps_rules(complex)
  claim honors_kept_sites(complex, result)

  survey = Survey(complex)
  if complex.kept_sites is some(kept) { return Plan(complex, survey, kept.keys()) }
  Plan(complex, survey, propose(complex, survey))
}

fn propose(complex: Complex, survey: Survey) -> List<Spot> {
  spots = in_reading_order(complex.pins.keys()) + free_spots(complex, survey)
  var search = Search {
    scorer: Scorer(Complex { ..complex, passed_over: [] }, survey, spots),
    pinned: complex.pins.size,
    entrances: complex.entrances.size,
  }

  most_sites = complex.settings.most_sites
  shakes = (shake_budget / max(search.entrances * spots.size, 1)).clamp(fewest_shakes, most_shakes)
  var layout = search.explored(search.pruned(search.grown(most_sites)), most_sites, shakes)

  // A pin changes the path that the search takes, so it may not find the last layout again.
  if not complex.remembered_layout.is_empty() {
    remembered = List
      .filled_by(spots.size, i => i)
      .filter(site => site < search.pinned or complex.remembered_layout.has(spots[site]))
    if remembered.size <= max(most_sites, layout.size) {
      layout = search.better_of(layout, remembered)
    }
  }

  // A retry starts from the first layout, so it never overflows more or needs more sites than that.
  if not complex.passed_over.is_empty() {
    search.scorer = Scorer(complex, survey, spots)
    layout = search.settled(layout)
  }

  layout.map(site => spots[site])
}

fn free_spots(complex: Complex, survey: Survey) -> List<Spot> {
  allowed =
    allowed_spots(complex).filter(spot => not complex.pins.has(spot)).sorted_by(spot => spot.rank())
  if allowed.size <= most_candidates { return allowed }

  var thinned =
    Set.of(allowed.chunks(allowed.size.ceil_div(most_candidates)).map(chunk => chunk[0]))
  for door in complex.doors() {
    if survey.nearest(door, allowed) is some(trip) { thinned.add(trip.site) }
  }

  thinned.extend(complex.remembered_layout.filter(spot => allowed.has(spot)))
  thinned.keys()
}

// The first `pinned` candidates are the pins. Every layout begins with those, and they never move.
type Search { scorer: Scorer, pinned: Int, entrances: Int }

// Adds one site at a time, for as long as that helps. It only goes over the limit to reach an
// entrance that has no site.
fn Search.grown(self, most_sites: Int) -> List<Int> {
  var layout = List.filled_by(@pinned, i => i)
  while layout.size < most_sites {
    (site, _) = @scorer.prospect(layout).addition else break
    larger = @settled(copy layout + [site])
    if @scorer.cost(larger) >= @scorer.cost(layout) { break }
    layout = larger
  }

  // Each of these is alone on its footpaths, so it gives the others no reason to move.
  while @scorer.prospect(layout).addition is some((site, cost))
      and cost.stranded_entrances < @stranded(layout) {
    layout.push(site)
  }

  layout
}

// Drops any site that the others can make up for by moving.
fn Search.pruned(self, take layout: List<Int>) -> List<Int> {
  for position in @pinned..layout.size {
    if @stranded(without(layout, position)) > @stranded(layout) { continue }
    smaller = @settled(without(layout, position))
    if @scorer.cost(smaller) < @scorer.cost(layout) { return @pruned(smaller) }
  }

  layout
}

// Some layouts can only be reached by way of worse ones, as when one new site would draw too many
// entrances and three would share them. So this keeps shaking the layout, and keeps what's no
// worse.
fn Search.explored(self, take start: List<Int>, most_sites: Int, shakes: Int) -> List<Int> {
  // Over the limit, each site is alone on its footpaths, and already has its best spot.
  if start.size > most_sites or @pinned == most_sites or @entrances == 0 { return start }

  // The seed is fixed, so that a drawing always gets the same plan.
  var dice = random.new(1), layout = copy start, cost = @scorer.cost(start)
  for _ in 0..shakes {
    // Once nothing is wrong, what's left to gain is a site fewer.
    is_well = cost.overflow == 0 and cost.walking_beyond_goal == 0
    limit = if is_well and layout.size > @pinned + 1 { layout.size - 1 } else { most_sites }
    trial = @settled(@filled(@shaken(layout, limit, edit dice) else continue, limit))
    trial_cost = @scorer.cost(trial)
    if trial_cost <= cost { (layout, cost) = (trial, trial_cost) }
  }

  if cost == @scorer.cost(start) { start } else { @pruned(@settled(@filled(layout, most_sites))) }
}

// Takes away a few sites round one entrance, and adds one by chance, most likely near it.
fn Search.shaken(self, layout: [Int], limit: Int, edit dice: Rng) -> List<Int>? {
  near = @scorer.sites_near(dice.below(@entrances)).filter(site => site >= @pinned)
  if near.is_empty() { return none }
  removed = near
    .filter(site => layout.has(site))
    .first_items(max(dice.between(0, most_removed), layout.size + 1 - limit))
  var shaken = layout.filter(site => not removed.has(site))
  shaken.push_unique(near[dice.below(dice.between(1, near.size))])
  if shaken.size > limit { none } else { shaken }
}

// Adds the best site for as long as that helps, without moving the others.
fn Search.filled(self, start: [Int], limit: Int) -> List<Int> {
  var layout = start.list()
  while layout.size < limit {
    prospect = @scorer.prospect(layout)
    (site, cost) = prospect.addition else break
    if cost >= prospect.cost { break }
    layout.push(site)
  }

  layout
}

// The rival only wins if it's better once it has settled.
fn Search.better_of(self, take layout: List<Int>, rival: [Int]) -> List<Int> {
  settled = @settled(rival)
  if @scorer.cost(settled) < @scorer.cost(layout) { @pruned(settled) } else { layout }
}

// Moves each site in turn to its best spot, or drops it, until none of that helps.
fn Search.settled(self, start: [Int]) -> List<Int> {
  var layout = start.list(), cost = @scorer.cost(start), position = @pinned, in_place = 0
  while in_place < layout.size - @pinned {
    if position == layout.size { position = @pinned }
    rest = @scorer.prospect(without(layout, position))
    if rest.addition is some((site, moved)) and moved < min(cost, rest.cost) {
      (layout[position], cost, in_place) = (site, moved, 1)
      position += 1
    } else if rest.cost < cost {
      layout.remove(position)
      (cost, in_place) = (rest.cost, 0)
    } else {
      in_place += 1
      position += 1
    }
  }

  layout
}

fn Search.stranded(self, layout: [Int]) -> Int { @scorer.cost(layout).stranded_entrances }

fn without(layout: [Int], position: Int) -> List<Int> {
  layout[..position] + layout[position + 1..]
}
