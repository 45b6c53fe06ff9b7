// Imagine a table of the grams that each entrance takes to each site. Its rows add up to the same
// total as its columns.
part of plan

proof fn loads_add_up(complex: Complex, plan: Plan) {
  require plan.keeps_rules(complex)
  claim plan.sites.sum(site => site.daily_grams)
    == complex.entrances.keys()
      .sum(door => if plan.trips.has(door) { grams_from(complex, door) } else { 0 })

  spec doors = complex.entrances.keys()
  spec spots = plan.spots()
  prove every door in doors {
    spots.sum(spot => grams_to(complex, plan, door, spot))
      == if plan.trips.has(door) { grams_from(complex, door) } else { 0 }
  }

  sum_by_rows_or_columns(
    plan.sites,
    doors,
    (site, door) => grams_to(complex, plan, door, site.spot),
    site => site.daily_grams,
    door => if plan.trips.has(door) { grams_from(complex, door) } else { 0 },
  )
}

spec fn grams_to(complex: Complex, plan: Plan, door: Spot, spot: Spot) -> Int {
  if plan.trips.get(door)?.site == spot { grams_from(complex, door) } else { 0 }
}

// The rest is for `same_proposals_same_sites`, where `kept` differs from `complex` only in which
// sites it keeps.
proof fn suits_alike(complex: Complex, kept: Complex, spot: Spot) {
  require identical(kept, Complex { ..complex, kept_sites: kept.kept_sites })
  claim suits_a_site(kept, spot) == suits_a_site(complex, spot)
}

// An entrance that can walk to an allowed spot had a site before, and that one still stands.
proof fn none_is_added(complex: Complex, before: Plan, kept: Complex, after: Plan, spot: Spot) {
  require identical(kept, Complex { ..complex, kept_sites: kept.kept_sites })
  require identical(ground_of(kept), ground_of(complex))
  require allowed_spots(complex) returns _ and ground_of(complex) returns _
  require before.sends_each_to_nearest(complex)
  require every pinned, _ in complex.pins { before.spots().has(pinned) }
  require adds_only_for_need(kept, before.spots(), after.spots())
  require every other in before.spots() { after.spots().has(other) }
  require after.spots().has(spot) and (complex.pins.has(spot) or suits_a_site(complex, spot))
  claim before.spots().has(spot)

  prove every door, _ in complex.entrances {
    if can_walk(ground_of(complex), door, spot) and suits_a_site(complex, spot) {
      before.trips.get(door) is some(trip)
        and before.spots().has(trip.site)
        and can_walk(ground_of(complex), door, trip.site)
    }
  }

  spec given = after.spots().filter(other => kept.pins.has(other) or before.spots().has(other))
  prove every other in before.spots() { given.has(other) }
  if not before.spots().has(spot) {
    prove not given.has(spot) and suits_a_site(complex, spot)
    prove is_needed(kept, ground_of(complex), given, spot)
  }
}

proof fn figures_agree(
  complex: Complex,
  trips: Map<Spot, Trip>,
  site: Site,
  kept: Complex,
  kept_trips: Map<Spot, Trip>,
  kept_site: Site,
) {
  require identical(kept, Complex { ..complex, kept_sites: kept.kept_sites })
  require adds_up(complex, trips, site) and adds_up(kept, kept_trips, kept_site)
  require site.spot == kept_site.spot
  require every door, _ in complex.entrances { kept_trips.get(door)?.site == trips.get(door)?.site }
  claim kept_site == site

  same_doors(complex.entrances.keys(), trips, kept_trips, site.spot)
}

proof fn same_doors(doors: [Spot], trips: Map<Spot, Trip>, others: Map<Spot, Trip>, spot: Spot) {
  require every door in doors { others.get(door)?.site == trips.get(door)?.site }
  claim doors.filter(door => others.get(door)?.site == spot)
    == doors.filter(door => trips.get(door)?.site == spot)

  if doors.size > 0 { same_doors(doors[..doors.size - 1], trips, others, spot) }
}
