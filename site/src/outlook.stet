// What the page says about the season: each site's extras, and what still overflows.
import ./complex { Complex, Season }
import ./forecast { Forecast }
import ./plan { Plan }
import ./report { Problem, stranded }
import ./season { extras_for, extras_wanted, forecast_with }
import ./sizing { has_room }
import ./words { date_name, letter, overflow_days }

pub data SiteOutlook { extras: Int, forecast: Forecast }

// `sites` is in the same order as the plan's.
pub data Outlook { sites: List<SiteOutlook>, problems: List<Problem> }

pub fn Outlook.new(complex: Complex, season: Season, plan: Plan) -> Outlook {
  extras = extras_for(complex, season, plan.sites)
  var sites = List<SiteOutlook>()
  var problems = stranded(complex, plan).map(text => Problem { severity: :danger, text })
  for position, site in plan.sites {
    forecast = forecast_with(complex, season, site, extras[position])
    if not forecast.overflows().is_empty() {
      why = if not has_room(complex, site.spot) {
        "It's pinned where it can't have extras."
      } else if extras[position] == season.most_at_a_site {
        "It has as many extras as one site may."
      } else {
        missing = extras_wanted(complex, season, plan.sites) - season.spare_bins
        "You're {missing.with_noun("spare bin")} short in all."
      }

      text = "Site {letter(position)} overflows on {overflow_days(forecast, date_name)}. {why}"
      problems.push(Problem { severity: :danger, text })
    }

    sites.push(SiteOutlook { extras: extras[position], forecast })
  }

  Outlook { sites, problems }
}

pub fn Outlook.extras(self) -> Int { @sites.sum(site => site.extras) }
