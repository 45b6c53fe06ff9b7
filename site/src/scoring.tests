// The scorer has its own quick way to share out the entrances, which has to agree with the plan's.
import random
import ./complex { Pin }
import ./generated_complexes { busy }
import ./example_complexes { street }
import ./plan { Plan }
import ./search { best_plan }
import ./siting { allowed_spots }

// Reads the cost off a finished plan.
pub fn cost_of(complex: Complex, plan: Plan) -> Cost {
  var cost = Cost {
    sites: plan.sites.size,
    stranded_entrances: complex.entrances.size - plan.trips.size,
  }

  for door, trip in plan.trips {
    households = max(complex.entrances[door].households, 1)
    cost.walking += households * trip.meters
    cost.walking_beyond_goal += households * max(trip.meters - complex.settings.walk_goal, 0)
  }

  for site in plan.sites {
    waste = site.daily_grams * worst_backlog(complex.settings)
    cost.overflow += max(waste - site.week.capacity * 100, 0)
    cost.repeats += complex.passed_over.count(spot => spot.squared_meters_to(site.spot) <= 100)
  }

  cost
}

test "an entrance that's midway loads the western site, whichever one is added last" {
  var complex = street()
  complex.pins[Spot(14, 10)] = Pin { bins: 2, has_room: false }
  scorer = Scorer(complex, Survey(complex), [Spot(14, 10), Spot(18, 10)])

  // West and Middle bring 240 kg by Sunday. Without Middle, the pin wouldn't overflow.
  expect scorer.cost(each([0, 1], [1, 0])).overflow == 40_000 * 100
}

test "any layout costs what its plan does" (seed: u32) {
  complex = busy(seed)
  survey = Survey(complex)
  var dice = random.new(seed)
  plan = Plan(complex, survey, dice.sample(allowed_spots(complex), dice.below(6)))

  var layout = List.filled_by(plan.sites.size, i => i)
  dice.shuffle(edit layout)
  scorer = Scorer(complex, survey, plan.sites.map(site => site.spot))
  expect scorer.cost(layout) == cost_of(complex, plan)
}

test "the best site to add is the one that trying each would find" (seed: u32) {
  complex = busy(seed)
  spots = Set.of(complex.pins.keys() + allowed_spots(complex)).keys()
  scorer = Scorer(complex, Survey(complex), spots)
  var dice = random.new(seed)
  sites = List.filled_by(spots.size, i => i)
  layout = dice.sample(sites, dice.below(5))
  used = sites.filter(site => scorer.partial(copy layout + [site]).choices.any(choice => {
    choice.position == layout.size and choice.meters != out_of_reach
  }))

  best = used.map(site => (site, scorer.cost(copy layout + [site]))).min_by(((_, cost)) => cost)
  expect scorer.prospect(layout) == Prospect { cost: scorer.cost(layout), addition: best }
}

fn check_moves(complex: Complex) {
  (survey, best) = (Survey(complex), best_plan(complex))
  spots = best.sites.map(site => site.spot)
  for moved in spots.filter(spot => not complex.pins.has(spot)) {
    others = spots.filter(spot => spot != moved)
    expect cost_of(complex, Plan(complex, survey, others)) >= cost_of(complex, best)
    for spot in allowed_spots(complex) {
      // If the move strands an entrance, the plan adds a site for it, and that's more than a move.
      other = Plan(complex, survey, copy others + [spot])
      expect other.sites.size > spots.size or cost_of(complex, other) >= cost_of(complex, best)
    }
  }
}

test "no plan is better for moving or dropping one site" (seed: u32) {
  check_moves(Complex { ..busy(seed), passed_over: [] })
}

test "no plan that a gap takes over the limit is better for moving or dropping one site" (
  seed: u32,
) {
  var complex = Complex { ..busy(seed), passed_over: [] }
  complex.footpaths.retain(spot => spot.x != 3)
  complex.settings.most_sites = 1
  check_moves(complex)
}

test "a retry never overflows more than the first layout, or needs more sites" (seed: u32) {
  complex = Complex { ..busy(seed), passed_over: [] }
  first = best_plan(complex)
  retry = best_plan(Complex { ..complex, passed_over: first.sites.map(site => site.spot) })
  expect Cost { ..cost_of(complex, retry), walking: 0 }
    <= Cost { ..cost_of(complex, first), walking: 0 }
  expect retry.sites.size <= first.sites.size
}

test "the limit on sites is only broken for pins, or to reach an entrance" (seed: u32) {
  complex = busy(seed)
  (survey, plan) = (Survey(complex), best_plan(complex))
  if plan.sites.size <= complex.settings.most_sites { return }
  for site in plan.sites {
    others = plan.sites.map(other => other.spot).filter(spot => spot != site.spot)
    expect complex.pins.has(site.spot)
      or plan.trips.any((door, _) => survey.nearest(door, others) is none)
  }
}
