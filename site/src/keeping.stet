// Keeping the sites that the residents agreed to.
import ./complex { Complex }
import ./grid { Spot }
import ./plan { Plan }

pub fn with_sites_kept(complex: Complex, plan: Plan) -> Complex {
  Complex { ..complex, agreed_sites: Set.of(plan.sites.map(site => site.spot)) }
}

// The kept spots where no site may stand for now.
pub fn left_out(complex: Complex, plan: Plan) -> List<Spot> {
  agreed = complex.agreed_sites else return []
  agreed.keys().filter(spot => plan.position_of(spot) is none)
}

// Whether this site is only there for an entrance that can't walk to any kept site or pin.
pub fn is_added(complex: Complex, spot: Spot) -> Bool {
  complex.agreed_sites is some(agreed) and not agreed.has(spot) and not complex.pins.has(spot)
}
