// Keeping the sites that the residents agreed to.
import ./complex { Complex }
import ./plan { Plan }

pub fn with_sites_kept(complex: Complex, plan: Plan) -> Complex {
  Complex { ..complex, agreed_sites: Set.of(plan.sites.map(site => site.spot)) }
}
