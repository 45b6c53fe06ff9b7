// What the page says about the season: each site's extras, and what still overflows.
import ./complex { Complex, Season }
import ./forecast { Forecast }
import ./plan { Plan, Site }
import ./report { Problem, pins_to_wheel, stranded }
import ./roads { truck_stops }
import ./season { are_well_placed, extras_for, extras_wanted, forecast_with }
import ./siting { is_in_truck_reach }
import ./sizing { has_room }
import ./warnings { reports_overflows, reports_stranded, reports_wheeling }
import ./waste { is_true_season }
import ./words { date_name, letter, overflow_days }

pub data SiteOutlook { extras: Int, forecast: Forecast }

// `sites` is in the same order as the plan's.
pub data Outlook { sites: List<SiteOutlook>, problems: List<Problem> }

pub fn Outlook.new(complex: Complex, season: Season, plan: Plan) -> Outlook {
  claim are_well_placed(complex, season, plan.sites, result.sites.map(site => site.extras))

  // Each site's forecast counts its own waste, bins and extras, and each overflow has its date.
  claim result.sites.size == plan.sites.size and every position, site in result.sites {
    site.is_of(complex, season, plan.sites[position])
      and reports_overflows(result.problems, position, site.forecast, date_name)
  }

  claim reports_stranded(result.problems, complex, plan)

  claim reports_wheeling(result.problems, complex, plan)

  // With no dangers, the page says that nothing overflows.
  claim result.has_danger() == not is_clear(complex, plan, result.sites)
  claim result.problems.is_empty()
    == (is_clear(complex, plan, result.sites)
      and every site in plan.sites { is_in_truck_reach(complex, site.spot) })

  stops = truck_stops(complex)
  extras = extras_for(complex, season, plan.sites)
  var sites = List<SiteOutlook>()
  var problems = stranded(complex, plan).map(text => Problem { severity: :danger, text })
  for position, site in plan.sites {
    invariant sites.size == position and every done, seen in sites {
      seen.extras == extras[done]
        and seen.is_of(complex, season, plan.sites[done])
        and reports_overflows(problems, done, seen.forecast, date_name)
    }

    forecast = forecast_with(complex, season, site, extras[position])
    if not forecast.overflows().is_empty() {
      why = if not has_room(complex, stops, site.spot) {
        "It's pinned where it can't have extras."
      } else if extras[position] == season.most_at_a_site {
        "It has as many extras as one site may."
      } else {
        missing = extras_wanted(complex, season, plan.sites) - season.spare_bins
        "You're {missing.with_noun("spare bin")} short in all."
      }

      text = "Site {letter(position)} overflows on {overflow_days(forecast, date_name)}. {why}"
      problems.push(Problem { severity: :danger, text })
    }

    sites.push(SiteOutlook { extras: extras[position], forecast })
  }

  problems += pins_to_wheel(complex, plan).map(text => Problem { severity: :warning, text })
  Outlook { sites, problems }
}

spec fn SiteOutlook.is_of(self, complex: Complex, season: Season, site: Site) -> Bool {
  is_true_season(@forecast, complex.settings, season, site.daily_grams, site.bins + @extras)
}

spec fn is_clear(complex: Complex, plan: Plan, sites: [SiteOutlook]) -> Bool {
  (every door, _ in complex.entrances { plan.trips.has(door) })
    and every site in sites { site.forecast.never_overflows() }
}

pub fn Outlook.extras(self) -> Int { @sites.sum(site => site.extras) }

pub fn Outlook.has_danger(self) -> Bool { @problems.any(problem => problem.severity == :danger) }
