// Turns proposed spots into a plan that keeps the rules, whatever was proposed.
import ./complex { Bins, Complex }
import ./forecast { Forecast }
import ./grid { Spot, are_distinct, are_in_reading_order, in_reading_order }
import ./network { can_walk, ground_of }
import ./roads { are_truck_stops, truck_stops }
import ./siting { allowed_spots, suits_a_site }
import ./sizing { bins_for, may_grow, ordinary_week }
import ./survey { Survey, Trip, is_unbeaten, measures_every_walk, wins_ties }
import ./waste { is_true_week }

part proofs/plan

pub data Site { key spot: Spot, households: Int, daily_grams: Int, bins: Bins, week: Forecast }

// An entrance's trip is found by its door. One that can't walk to any site has no trip.
pub type Plan { pub readonly sites: List<Site>, pub readonly trips: Map<Spot, Trip> }

pub fn Plan.new(complex: Complex, survey: Survey, proposed: [Spot]) -> Plan {
  proved require survey.is_of(complex)
  claim result.keeps_rules(complex)

  // A proposal is only dropped if it isn't allowed.
  claim every spot in proposed { result.spots().has(spot) or not suits_a_site(complex, spot) }
  claim adds_only_for_need(complex, proposed, result.spots())

  chosen = spots_for(complex, survey, proposed)
  trips = trips_to(complex, survey, chosen)
  stops = truck_stops(complex)
  sites = chosen.map(spot => site_at(complex, stops, trips, spot))
  prove sites.map(site => site.spot) == chosen
  Plan { sites, trips }
}

// Whatever gives the page a plan claims this, so a rule that's added here covers them all.
pub spec fn Plan.keeps_rules(self, complex: Complex) -> Bool {
  @is_well_sited(complex)
    and @keeps_pins(complex)
    and @sends_each_to_nearest(complex)
    and @breaks_ties_by_letter(complex)
    and @counts_each_once(complex)
}

pub spec fn Plan.spots(self) -> List<Spot> { @sites.map(site => site.spot) }

// No proposed site is too close to a window, beyond the truck's reach or off a free footpath.
spec fn Plan.is_well_sited(self, complex: Complex) -> Bool {
  every site in @sites {
    complex.pins.has(site.spot) or suits_a_site(complex, site.spot)
  }
}

// Every pin stays, with its bins. New bins only go where there's room, and within the limit.
spec fn Plan.keeps_pins(self, complex: Complex) -> Bool {
  (every spot, _ in complex.pins { @spots().has(spot) }) and every site in @sites {
    wired = complex.pins.get(site.spot)?.bins else 0
    site.bins == wired
      or (wired < site.bins <= complex.settings.most_bins and may_grow(complex, site.spot))
  }
}

// Each entrance goes to the site that's nearest by footpath. It only goes without a site if it
// can't walk to anywhere that one is allowed.
spec fn Plan.sends_each_to_nearest(self, complex: Complex) -> Bool {
  every door, _ in complex.entrances {
    goes_to_nearest(complex, door, @spots(), @trips.get(door))
      and (@trips.has(door) or is_cut_off(complex, door))
  }
}

// The sites are lettered in reading order, and a tie goes to the earlier letter.
spec fn Plan.breaks_ties_by_letter(self, complex: Complex) -> Bool {
  are_in_reading_order(@spots())
    and every door, trip in @trips { wins_ties(trip, ground_of(complex), door, @spots()) }
}

// No site is listed twice, and each one's figures come from just the entrances that go to it.
spec fn Plan.counts_each_once(self, complex: Complex) -> Bool {
  are_distinct(@spots())
    and (every door, _ in @trips { complex.entrances.has(door) })
    and every site in @sites { adds_up(complex, @trips, site) }
}

// A site that's neither pinned nor proposed is there for an entrance that can walk to none of the
// pins and proposals that stand.
pub spec fn adds_only_for_need(complex: Complex, proposed: [Spot], spots: [Spot]) -> Bool {
  given = spots.filter(spot => complex.pins.has(spot) or proposed.has(spot))
  every spot in spots {
    given.has(spot) or is_needed(complex, ground_of(complex), given, spot)
  }
}

spec fn is_needed(complex: Complex, ground: Set<Spot>, given: [Spot], spot: Spot) -> Bool {
  any door, _ in complex.entrances {
    can_walk(ground, door, spot) and every other in given { not can_walk(ground, door, other) }
  }
}

// However the entrances are shared among the sites, nobody's waste is lost or counted twice.
pub proof fn no_waste_goes_missing(complex: Complex, plan: Plan) {
  require plan.keeps_rules(complex)

  spec served = complex.entrances.keys().filter(door => plan.trips.has(door))
  claim plan.sites.sum(site => site.daily_grams) == served.sum(door => grams_from(complex, door))

  loads_add_up(complex, plan)
}

// A plan that keeps just the spots of another has the same sites, with the same bins and forecasts.
pub proof fn same_proposals_same_sites(complex: Complex, before: Plan, kept: Complex, after: Plan) {
  require identical(kept, Complex { ..complex, kept_sites: kept.kept_sites })
  require allowed_spots(complex) returns _ and ground_of(complex) returns _
  require before.keeps_rules(complex) and after.keeps_rules(kept)
  require adds_only_for_need(kept, before.spots(), after.spots())
  require every spot in before.spots() { after.spots().has(spot) or not suits_a_site(kept, spot) }
  claim after.sites == before.sites

  prove every spot: Spot { suits_a_site(kept, spot) == suits_a_site(complex, spot) } by {
    suits_alike(complex, kept, spot)
  }

  prove every spot in before.spots() { after.spots().has(spot) }
  prove every spot in after.spots() { complex.pins.has(spot) or suits_a_site(complex, spot) }
  prove every spot in after.spots() { before.spots().has(spot) } by {
    none_is_added(complex, before, kept, after, spot)
  }

  same_members_sorted(before.spots(), after.spots(), (a, b) => a.rank() < b.rank())
  prove every door, _ in complex.entrances {
    after.trips.get(door)?.site == before.trips.get(door)?.site
  }

  prove every i in 0..before.sites.size { after.sites[i] == before.sites[i] } by {
    figures_agree(complex, before.trips, before.sites[i], kept, after.trips, after.sites[i])
  }
}

spec fn grams_from(complex: Complex, door: Spot) -> Int {
  entrance = complex.entrances.get(door) else return 0
  entrance.households * (entrance.grams else complex.settings.household_grams)
}

spec fn goes_to_nearest(complex: Complex, door: Spot, spots: [Spot], trip: Trip?) -> Bool {
  is_unbeaten(trip, ground_of(complex), door, spots)
    and if trip is some(taken) {
      spots.has(taken.site) and taken.is_real(ground_of(complex), door)
    }
}

spec fn is_cut_off(complex: Complex, door: Spot) -> Bool {
  is_unbeaten(none, ground_of(complex), door, allowed_spots(complex))
}

spec fn adds_up(complex: Complex, trips: Map<Spot, Trip>, site: Site) -> Bool {
  doors = complex.entrances.keys().filter(door => trips.get(door)?.site == site.spot)
  site.households == doors.sum(door => complex.entrances[door].households)
    and site.daily_grams == doors.sum(door => grams_from(complex, door))
    and site.bins == bins_for(complex, truck_stops(complex), site.spot, site.daily_grams)
    and is_true_week(site.week, complex.settings, site.daily_grams, site.bins)
}

// The pins, the proposals that are allowed, and one more spot for each entrance that can reach none
// of those. They're in reading order, so a tie goes to the northern site, and then the western.
fn spots_for(complex: Complex, survey: Survey, proposed: [Spot]) -> List<Spot> {
  proved require survey.is_of(complex)
  claim every spot in result { complex.pins.has(spot) or suits_a_site(complex, spot) }
  claim every spot, _ in complex.pins { result.has(spot) }
  claim every spot in proposed { result.has(spot) or not suits_a_site(complex, spot) }
  claim adds_only_for_need(complex, proposed, result)
  claim are_distinct(result) and are_in_reading_order(result)
  claim every door, _ in complex.entrances {
    can_reach(survey, door, result) or is_cut_off(complex, door)
  }

  allowed = in_reading_order(allowed_spots(complex))
  var spots = complex.pins.keys() + proposed.filter(spot => allowed.has(spot))
  spec given = spots
  doors = complex.doors()
  for at, door in doors {
    // Spots are only added, so a door that can reach none so far can reach none that was given.
    invariant every spot in given { spots.has(spot) }
    invariant every spot in spots {
      given.has(spot)
        or (suits_a_site(complex, spot) and is_needed(complex, survey.network.ground, given, spot))
    }

    invariant every done in doors[..at] {
      can_reach(survey, done, spots) or is_cut_off(complex, done)
    }

    if can_reach(survey, door, spots) { continue }
    if survey.nearest(door, allowed) is some(trip) {
      prove can_walk(survey.network.ground, door, trip.site)
      prove every other in given { not can_walk(survey.network.ground, door, other) } by {
        measures_every_walk(survey, door, other)
      }

      // This door is the one that the new site is needed for.
      prove is_needed(complex, survey.network.ground, given, trip.site)
      spots.push(trip.site)
    }
  }

  // Putting them in order loses none, so it strands nobody.
  ordered = in_reading_order(spots)
  prove every door: Spot {
    can_reach(survey, door, ordered) == can_reach(survey, door, spots)
  }

  prove every spot in ordered {
    given.has(spot) == (complex.pins.has(spot) or proposed.has(spot))
  }

  spec standing = ordered.filter(spot => complex.pins.has(spot) or proposed.has(spot))
  prove every spot: Spot { standing.has(spot) == given.has(spot) }
  prove every spot in ordered {
    standing.has(spot) or is_needed(complex, survey.network.ground, standing, spot)
  }

  ordered
}

fn can_reach(survey: Survey, door: Spot, spots: [Spot]) -> Bool {
  spots.any(spot => survey.meters(door, spot) is not none)
}

fn trips_to(complex: Complex, survey: Survey, spots: [Spot]) -> Map<Spot, Trip> {
  proved require survey.is_of(complex) and are_in_reading_order(spots)
  claim every door, _ in complex.entrances {
    goes_to_nearest(complex, door, spots, result.get(door))
      and result.has(door) == can_reach(survey, door, spots)
  }

  claim every door, trip in result {
    complex.entrances.has(door) and wins_ties(trip, ground_of(complex), door, spots)
  }

  var trips = Map<Spot, Trip>()
  for door, _ in complex.entrances {
    if survey.nearest(door, spots) is some(trip) { trips[door] = trip }
  }

  trips
}

fn site_at(complex: Complex, stops: Set<Spot>, trips: Map<Spot, Trip>, spot: Spot) -> Site {
  proved require are_truck_stops(complex, stops)
  claim result.spot == spot and adds_up(complex, trips, result)

  doors = complex.entrances.keys().filter(door => trips.get(door)?.site == spot)
  households = doors.sum(door => Int(complex.entrances[door].households))
  daily_grams = doors.sum(door => complex.daily_grams(complex.entrances[door]))
  bins = bins_for(complex, stops, spot, daily_grams)
  week = ordinary_week(complex.settings, daily_grams, bins)

  // The proof is slow to find these by itself.
  prove households == doors.sum(door => complex.entrances[door].households)
  prove daily_grams == doors.sum(door => grams_from(complex, door))
  prove bins == bins_for(complex, truck_stops(complex), spot, daily_grams)
  Site { spot, households, daily_grams, bins, week }
}

// The position in `sites` of the site that this entrance goes to.
pub fn Plan.position_for(self, door: Spot) -> Int? { @position_of((try @trips.get(door)).site) }

pub fn Plan.position_of(self, spot: Spot) -> Int? { @sites.find_where(site => site.spot == spot) }
