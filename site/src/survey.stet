// Measures a complex once, and says which site each entrance will use.
import ./complex { Complex }
import ./grid { Spot, are_in_reading_order }
import ./network { Network, can_walk, ground_of, is_walk, length }
import ./walks { Walks, no_walk_is_shorter }

// The route begins at the site and ends at the entrance.
pub data Trip { site: Spot, meters: Int, route: List<Spot> }

pub type Survey { pub readonly network: Network, walks: Map<Spot, Walks> }
  claim every door, walks in @walks { walks.door == door and walks.are_shortest(@network.ground) }

pub fn Survey.new(complex: Complex) -> Survey {
  claim result.is_of(complex)

  network = Network(ground_of(complex))
  var walks = Map<Spot, Walks>()
  for door, _ in complex.entrances { walks[door] = Walks(network, door) }
  Survey { network, walks }
}

pub spec fn Survey.is_of(self, complex: Complex) -> Bool {
  identical(@network.ground, ground_of(complex))
    and every door, _ in complex.entrances { @walks.has(door) }
}

// The shortest walk between an entrance and a spot, if a footpath joins them.
pub fn Survey.meters(self, door: Spot, spot: Spot) -> Int? {
  (try @walks.get(door)).meters_from(spot)
}

pub proof fn measures_every_walk(survey: Survey, door: Spot, spot: Spot) {
  require survey.has_door(door)
  claim if can_walk(survey.network.ground, door, spot) { survey.meters(door, spot) is not none }

  prove every walk: List<Spot> {
    if is_walk(survey.network.ground, walk) and walk.last() == door {
      survey.meters(door, walk[0]) is not none
    }
  } by {
    no_walk_is_shorter(survey.walks[door], survey.network.ground, walk)
  }
}

// The trip to the site that's nearest by footpath. How full a site is plays no part. In a tie, the
// earlier site wins.
pub fn Survey.nearest(self, door: Spot, sites: [Spot]) -> Trip? {
  claim if result is some(trip) { sites.has(trip.site) and trip.is_real(@network.ground, door) }
  claim if @has_door(door) { is_unbeaten(result, @network.ground, door, sites) }
  claim (result is none) == every site in sites { @meters(door, site) is none }
  claim if result is some(trip) and are_in_reading_order(sites) {
    wins_ties(trip, @network.ground, door, sites)
  }

  walks = try @walks.get(door)
  found = closest(walks, sites)
  prove every walk: List<Spot> {
    if leads_to_site(@network.ground, door, sites, walk) {
      found is some((_, meters))
        and meters <= length(walk)
        and walks.meters_from(walk[0]) is some(shortest)
        and shortest <= length(walk)
    }
  } by {
    no_walk_is_shorter(walks, @network.ground, walk)
  }

  (site, meters) = try found
  Trip { site, meters, route: walks.route_from(@network, site) }
}

pub spec fn Survey.has_door(self, door: Spot) -> Bool { @walks.has(door) }

fn closest(walks: Walks, sites: [Spot]) -> (Spot, Int)? {
  claim if result is some((site, meters)) { sites.has(site) and walks.meters_from(site) == meters }
  claim every site in sites {
    if walks.meters_from(site) is some(meters) { result is some((_, least)) and least <= meters }
  }

  claim if result is some((chosen, meters)) and are_in_reading_order(sites) {
    every site in sites {
      walks.meters_from(site) != meters or chosen.rank() <= site.rank()
    }
  }

  var best: (Spot, Int)? = none
  for site in sites {
    meters = walks.meters_from(site) else continue
    if best is some((_, least)) and least <= meters { continue }
    best = (site, meters)
  }

  best
}

// The route follows the footpaths from the site to the door, and is as long as it says.
pub spec fn Trip.is_real(self, ground: Set<Spot>, door: Spot) -> Bool {
  is_walk(ground, @route)
    and @route.first() == @site
    and @route.last() == door
    and @meters == length(@route)
}

// No walk of any kind between the door and any site is shorter than the trip. If there's no trip,
// then there's no such walk at all.
pub spec fn is_unbeaten(trip: Trip?, ground: Set<Spot>, door: Spot, sites: [Spot]) -> Bool {
  every walk: List<Spot> {
    if leads_to_site(ground, door, sites, walk) {
      trip is some(taken) and taken.meters <= length(walk)
    }
  }
}

// Any walk that's as short as the trip leads to the same site, or to a later one in reading order.
pub spec fn wins_ties(trip: Trip, ground: Set<Spot>, door: Spot, sites: [Spot]) -> Bool {
  every walk: List<Spot> {
    if leads_to_site(ground, door, sites, walk) and length(walk) == trip.meters {
      trip.site.rank() <= walk[0].rank()
    }
  }
}

spec fn leads_to_site(ground: Set<Spot>, door: Spot, sites: [Spot], walk: [Spot]) -> Bool {
  is_walk(ground, walk) and sites.has(walk[0]) and walk.last() == door
}
