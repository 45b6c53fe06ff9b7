// Scores a layout quickly, for the search to compare many. Nothing here is trusted by the plan.
import ./complex { Complex }
import ./grid { Spot }
import ./roads { truck_stops }
import ./sizing { most_bins, worst_backlog }
import ./survey { Survey }

const out_of_reach = 1_000_000

// A site counts as a repeat of one that was passed over if it's within this many meters.
const repeat_radius = 10

// Less is better, and each field matters more than all of those after it.
pub data Cost {
  stranded_entrances: Int = 0,
  overflow: Int = 0,
  walking_beyond_goal: Int = 0,
  sites: Int = 0,
  repeats: Int = 0,
  walking: Int = 0,
}

pub Cost is Ordered

// Waste is in hundredths of a gram, and `meters` has a walk for each entrance.
type Candidate { rank: Int, capacity: Int, repeats: Int, meters: List<Int> }
type Demand { households: Int, peak_waste: Int }

// A site is known by its position among the spots that the scorer was made with.
pub type Scorer { candidates: List<Candidate>, demands: List<Demand>, walk_goal: Int }
  claim every candidate in @candidates { candidate.meters.size == @demands.size }

pub fn Scorer.new(complex: Complex, survey: Survey, spots: [Spot]) -> Scorer {
  claim result.candidates.size == spots.size and every site, spot in spots {
    result.candidates[site].rank == spot.rank()
      and result.candidates[site].meters
        == complex.entrances.map((door, _) => survey.meters(door, spot) else out_of_reach)
  }

  backlog = worst_backlog(complex.settings)

  // An empty entrance counts as one household, so that its walk isn't ignored.
  demands = complex.entrances.map((_, entrance) => Demand {
    households: max(entrance.households, 1),
    peak_waste: complex.daily_grams(entrance) * backlog,
  })

  stops = truck_stops(complex)
  candidates = spots.map(spot => Candidate {
    rank: spot.rank(),
    capacity: most_bins(complex, stops, spot) * complex.settings.bin_grams() * 100,
    repeats: complex.passed_over.count(
      other => spot.squared_meters_to(other) <= repeat_radius.pow(2)
    ),
    meters: complex.entrances.map((door, _) => survey.meters(door, spot) else out_of_reach),
  })

  Scorer { candidates, demands, walk_goal: complex.settings.walk_goal }
}

// Where an entrance goes so far: the position of its site in the layout, and what wins it there.
type Choice { position: Int = 0, meters: Int = out_of_reach, rank: Int = 0 }

// Ties go by reading order, as they do in the plan.
fn Choice.loses_to(self, meters: Int, rank: Int) -> Bool {
  meters < @meters or (meters == @meters and rank < @rank)
}

// A layout, with each entrance's choice worked out so that one more site is quick to try.
pub type Partial { layout: List<Int>, choices: List<Choice> }

pub fn Scorer.partial(self, layout: [Int]) -> Partial {
  claim result.layout == layout and result.choices.size == @demands.size
  claim every i, choice in result.choices { @is_nearest(layout, i, choice) }

  var choices = List.filled(@demands.size, Choice {})
  for position, site in layout {
    candidate = @candidates[site]
    for i, meters in candidate.meters {
      if choices[i].loses_to(meters, candidate.rank) {
        choices[i] = Choice { position, meters, rank: candidate.rank }
      }
    }
  }

  Partial { layout, choices }
}

// The plan's rule: no site is nearer to this entrance, and none that's as near is earlier in
// reading order.
spec fn Scorer.is_nearest(self, layout: [Int], entrance: Int, choice: Choice) -> Bool {
  (choice == Choice {}
      or (0 <= choice.position < layout.size
        and @walk_to(layout[choice.position], entrance) == (choice.meters, choice.rank)))
    and every site in layout { (choice.meters, choice.rank) <= @walk_to(site, entrance) }
}

spec fn Scorer.walk_to(self, site: Int, entrance: Int) -> (Int, Int) {
  candidate = @candidates.get(site) else return (out_of_reach, 0)
  (candidate.meters.get(entrance) else out_of_reach, candidate.rank)
}

// The cost of a partial layout once this site is added to it.
pub fn Scorer.cost_with(self, partial: Partial, site: Int) -> Cost {
  added = @candidates[site]
  var cost = Cost { sites: partial.layout.size + 1 }, loads = List.filled(cost.sites, 0)
  for i, choice in partial.choices {
    moves = choice.loses_to(added.meters[i], added.rank)
    meters = if moves { added.meters[i] } else { choice.meters }
    if meters == out_of_reach {
      cost.stranded_entrances += 1
      continue
    }

    demand = @demands[i]
    loads[if moves { partial.layout.size } else { choice.position }] += demand.peak_waste
    cost.walking += demand.households * meters
    cost.walking_beyond_goal += demand.households * max(meters - @walk_goal, 0)
  }

  for position, load in loads {
    candidate = @candidates[partial.layout.get(position) else site]
    cost.overflow += max(load - candidate.capacity, 0)
    cost.repeats += candidate.repeats
  }

  cost
}

pub fn Scorer.cost(self, layout: [Int]) -> Cost {
  last = layout.last() else return Cost { stranded_entrances: @demands.size }
  @cost_with(@partial(layout[..layout.size - 1]), last)
}
