// Scores a layout quickly, for the search to compare many. Nothing here is trusted by the plan.
import ./complex { Complex }
import ./grid { Spot, columns, rows }
import ./roads { truck_stops }
import ./sizing { most_bins, worst_backlog }
import ./survey { Survey }

const out_of_reach = 1_000_000

// A site counts as a repeat of one that was passed over if it's within this many meters.
const repeat_radius = 10

// Less is better, and each field matters more than all of those after it.
pub data Cost {
  stranded_entrances: Int = 0,
  overflow: Int = 0,
  walking_beyond_goal: Int = 0,
  sites: Int = 0,
  repeats: Int = 0,
  walking: Int = 0,
}

pub Cost is Ordered

// Waste is in hundredths of a gram, and `meters` has a walk for each entrance.
type Candidate { rank: Int, capacity: Int, repeats: Int, meters: List<Int> }

// `nearest_first` has the sites that the entrance can walk to, in the order that it prefers them.
type Demand { households: Int, peak_waste: Int, nearest_first: List<Int> }

// A site is known by its position among the spots that the scorer was made with.
pub type Scorer { candidates: List<Candidate>, demands: List<Demand>, walk_goal: Int }
  claim every candidate in @candidates { candidate.meters.size == @demands.size }

pub fn Scorer.new(complex: Complex, survey: Survey, spots: [Spot]) -> Scorer {
  claim result.candidates.size == spots.size and every site, spot in spots {
    result.candidates[site].rank == spot.rank()
      and result.candidates[site].meters
        == complex.doors().map(door => survey.meters(door, spot) else out_of_reach)
  }

  stops = truck_stops(complex)
  doors = complex.doors()
  candidates = spots.map(spot => Candidate {
    rank: spot.rank(),
    capacity: most_bins(complex, stops, spot) * complex.settings.bin_grams() * 100,
    repeats: complex.passed_over.count(
      other => spot.squared_meters_to(other) <= repeat_radius.pow(2)
    ),
    meters: doors.map(door => survey.meters(door, spot) else out_of_reach),
  })

  // An empty entrance counts as one household, so that its walk isn't ignored.
  backlog = worst_backlog(complex.settings)
  entrances = doors.map(door => complex.entrances[door])
  demands = List.filled_by(entrances.size, i => Demand {
    households: max(entrances[i].households, 1),
    peak_waste: complex.daily_grams(entrances[i]) * backlog,
    nearest_first: nearest_first(candidates, i),
  })

  Scorer { candidates, demands, walk_goal: complex.settings.walk_goal }
}

fn nearest_first(candidates: [Candidate], entrance: Int) -> List<Int> {
  var sites = List.filled_by(candidates.size, site => site)
  sites.retain(site => candidates[site].meters[entrance] != out_of_reach)
  sites.sort_by_int(
    site => candidates[site].meters[entrance] * columns * rows + candidates[site].rank
  )
  sites
}

pub fn Scorer.sites_near(self, entrance: Int) -> [Int] { @demands[entrance].nearest_first }

// Where an entrance goes so far: the position of its site in the layout, and what wins it there.
type Choice { position: Int = 0, meters: Int = out_of_reach, rank: Int = 0 }

// Ties go by reading order, as they do in the plan.
fn Choice.loses_to(self, meters: Int, rank: Int) -> Bool {
  meters < @meters or (meters == @meters and rank < @rank)
}

// A layout, with each entrance's choice worked out so that one more site is quick to try.
type Partial { layout: List<Int>, choices: List<Choice> }

fn Scorer.partial(self, layout: [Int]) -> Partial {
  claim result.layout == layout and result.choices.size == @demands.size
  claim every i, choice in result.choices { @is_nearest(layout, i, choice) }

  var choices = List.filled(@demands.size, Choice {})
  for position, site in layout {
    candidate = @candidates[site]
    for i, meters in candidate.meters {
      if choices[i].loses_to(meters, candidate.rank) {
        choices[i] = Choice { position, meters, rank: candidate.rank }
      }
    }
  }

  Partial { layout, choices }
}

// The plan's rule: no site is nearer to this entrance, and none that's as near is earlier in
// reading order.
spec fn Scorer.is_nearest(self, layout: [Int], entrance: Int, choice: Choice) -> Bool {
  (choice == Choice {}
      or (0 <= choice.position < layout.size
        and @walk_to(layout[choice.position], entrance) == (choice.meters, choice.rank)))
    and every site in layout { (choice.meters, choice.rank) <= @walk_to(site, entrance) }
}

spec fn Scorer.walk_to(self, site: Int, entrance: Int) -> (Int, Int) {
  candidate = @candidates.get(site) else return (out_of_reach, 0)
  (candidate.meters.get(entrance) else out_of_reach, candidate.rank)
}

pub fn Scorer.cost(self, layout: [Int]) -> Cost { @tally(@partial(layout)).cost }

// `excess` is how far each site's waste is over what it can hold, and is negative if it has room.
data Tally { cost: Cost, excess: List<Int> }

fn Scorer.tally(self, partial: Partial) -> Tally {
  var cost = Cost { sites: partial.layout.size }
  var excess = partial.layout.map(site => -@candidates[site].capacity)
  for i, choice in partial.choices {
    if choice.meters == out_of_reach {
      cost.stranded_entrances += 1
      continue
    }

    demand = @demands[i]
    excess[choice.position] += demand.peak_waste
    cost.walking += demand.households * choice.meters
    cost.walking_beyond_goal += demand.households * @beyond_goal(choice.meters)
  }

  for position, site in partial.layout {
    cost.overflow += max(excess[position], 0)
    cost.repeats += @candidates[site].repeats
  }

  Tally { cost, excess }
}

fn Scorer.beyond_goal(self, meters: Int) -> Int { max(meters - @walk_goal, 0) }

// What a layout costs, and the best site to add to it with what it would cost then. There's none if
// no other site would be anyone's nearest.
pub data Prospect { cost: Cost, addition: (Int, Cost)? }

pub fn Scorer.prospect(self, layout: [Int]) -> Prospect {
  partial = @partial(layout)
  tally = @tally(partial)
  before = tally.cost
  var addition: (Int, Cost)? = none
  for site, gain in @gains(partial, tally.excess) {
    if not gain.is_used { continue }
    cost = Cost {
      stranded_entrances: before.stranded_entrances - gain.stranded_entrances,
      overflow: before.overflow - gain.overflow + max(gain.waste - @candidates[site].capacity, 0),
      walking_beyond_goal: before.walking_beyond_goal - gain.walking_beyond_goal,
      sites: before.sites + 1,
      repeats: before.repeats + @candidates[site].repeats,
      walking: before.walking - gain.walking,
    }

    if addition is some((_, least)) and least <= cost { continue }
    addition = (site, cost)
  }

  Prospect { cost: before, addition }
}

// The waste that one more site would get, and what it would take off each part of the cost. It last
// took waste from the site at position `relieved`, which would still be over by `excess_left`.
data Gain {
  is_used: Bool = false,
  waste: Int = 0,
  stranded_entrances: Int = 0,
  overflow: Int = 0,
  walking_beyond_goal: Int = 0,
  walking: Int = 0,
  relieved: Int = -1,
  excess_left: Int = 0,
}

// This is quick because an entrance only has to look at the few sites that it would rather use.
fn Scorer.gains(self, partial: Partial, excess: [Int]) -> List<Gain> {
  var gains = List.filled(@candidates.size, Gain {})

  // One site's entrances are taken together, so that it isn't relieved of more than its excess.
  var entrances = List.filled_by(@demands.size, i => i)
  if excess.any(over => over > 0) { entrances.sort_by_int(i => partial.choices[i].position) }
  for i in entrances {
    (choice, demand) = (partial.choices[i], @demands[i])
    is_stranded = choice.meters == out_of_reach
    (walked, over) = if is_stranded { (0, 0) } else { (choice.meters, excess[choice.position]) }
    for site in demand.nearest_first {
      meters = @candidates[site].meters[i]
      if not choice.loses_to(meters, @candidates[site].rank) { break }
      edit gain = gains[site]
      gain.is_used = true
      gain.waste += demand.peak_waste
      gain.walking += demand.households * (walked - meters)
      gain.walking_beyond_goal += demand.households * (@beyond_goal(walked) - @beyond_goal(meters))
      if is_stranded { gain.stranded_entrances += 1 }
      if over <= 0 { continue }
      if gain.relieved != choice.position {
        (gain.relieved, gain.excess_left) = (choice.position, over)
      }

      relief = min(gain.excess_left, demand.peak_waste)
      gain.excess_left -= relief
      gain.overflow += relief
    }
  }

  gains
}
