// Keeping the sites that the residents agreed to.
import ./complex { Complex }
import ./grid { Spot, in_reading_order }
import ./network { ground_of }
import ./plan { Plan, Site, adds_only_for_need, same_proposals_same_sites }
import ./search { best_plan }
import ./siting { allowed_spots, suits_a_site }

pub fn with_sites_kept(take complex: Complex, plan: Plan) -> Complex {
  Complex { ..complex, kept_sites: Set.of(plan.sites.map(site => site.spot)) }
}

// A kept site stands exactly when it's pinned or keeps the rules, however good another layout is.
pub spec fn honors_kept_sites(complex: Complex, plan: Plan) -> Bool {
  kept = complex.kept_sites else return true
  adds_only_for_need(complex, kept.keys(), plan.spots()) and every spot in kept {
    plan.spots().has(spot) == (complex.pins.has(spot) or suits_a_site(complex, spot))
  }
}

// The harm would be for the switch itself to change what the residents agreed to.
pub proof fn keeping_changes_no_site(complex: Complex) {
  claim if allowed_spots(complex) returns _
      and ground_of(complex) returns _
      and best_plan(complex) returns before
      and with_sites_kept(complex, before) returns kept
      and best_plan(kept) returns after {
    after.sites == before.sites
  }

  if allowed_spots(complex) returns _
      and ground_of(complex) returns _
      and best_plan(complex) returns before
      and with_sites_kept(complex, before) returns kept
      and best_plan(kept) returns after {
    same_proposals_same_sites(complex, before, kept, after)
  }
}

// The kept spots where no site may stand for now.
pub fn left_out(complex: Complex, plan: Plan) -> List<Spot> {
  claim every spot: Spot {
    result.has(spot)
      == (complex.kept_sites is some(kept) and kept.has(spot) and not plan.spots().has(spot))
  }

  kept = complex.kept_sites else return []
  in_reading_order(kept.keys()).filter(spot => plan.position_of(spot) is none)
}

// No spot is kept while the switch is off. One that's kept may still be left out.
pub fn is_kept(complex: Complex, spot: Spot) -> Bool { complex.kept_sites?.has(spot) == true }

// Whether this site has come since the switch was turned on, as a new pin or as a stopgap. A
// printout counts both, since the residents agreed to neither.
pub fn is_added(complex: Complex, site: Site) -> Bool {
  complex.keeps_sites() and not is_kept(complex, site.spot)
}

// Whether the page added this site, for an entrance that can't walk to any kept site or pin. That
// gets a warning, which a new pin doesn't, since the manager put it there herself.
pub fn is_stopgap(complex: Complex, site: Site) -> Bool {
  is_added(complex, site) and not complex.pins.has(site.spot)
}
