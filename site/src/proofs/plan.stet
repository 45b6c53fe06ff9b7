// Imagine a table of the grams that each entrance takes to each site. Its rows add up to the same
// total as its columns.
part of plan

proof fn loads_add_up(complex: Complex, plan: Plan) {
  require plan.keeps_rules(complex)
  claim plan.sites.sum(site => site.daily_grams)
    == complex.entrances.keys()
      .sum(door => if plan.trips.has(door) { grams_from(complex, door) } else { 0 })

  spec doors = complex.entrances.keys()
  spec spots = plan.spots()
  prove every door in doors {
    spots.sum(spot => grams_to(complex, plan, door, spot))
      == if plan.trips.has(door) { grams_from(complex, door) } else { 0 }
  }

  sum_by_rows_or_columns(
    plan.sites,
    doors,
    (site, door) => grams_to(complex, plan, door, site.spot),
    site => site.daily_grams,
    door => if plan.trips.has(door) { grams_from(complex, door) } else { 0 },
  )
}

spec fn grams_to(complex: Complex, plan: Plan, door: Spot, spot: Spot) -> Int {
  if plan.trips.get(door)?.site == spot { grams_from(complex, door) } else { 0 }
}
