// The plan for an ordinary week: its problems, and a card for each site.
import icons { Icon }
import ./calendar { weekday }
import ./chart { FillChart }
import ./markers { SiteLetter, color_of }
import ./plan { Site }
import ./project
import ./selection
import ./report { Problem }
import ./words { kilograms, letter, weekday_name }

pub view PlanPanel(problems: [Problem]) {
  households = project.plan.sites.sum(site => site.households)

  <Verdict problems={problems}>
    "All {households.with_noun("household")} can walk to a site within {project.complex.settings.walk_goal} m, and nothing overflows."
  </Verdict>
  <ChartKey/>
  <ul class="sites">
    for position, site in project.plan.sites key site.spot.rank() {
      <SiteCard site={site} position={position}/>
    }
  </ul>
}

// Lists the problems, or shows its children if there are none.
pub view Verdict(problems: [Problem], children: view()) {
  <div class="verdict" role="status">
    for i, problem in problems key i {
      <p class="note {problem.severity.name}"><Icon name={icons.triangle_alert}/>{problem.text}</p>
    }
    if problems.is_empty() {
      <p class="note success"><Icon name={icons.circle_check}/><span>children()</span></p>
    }
  </div>
}

pub view ChartKey() {
  <p class="chart-key">
    <span>"Percent full each evening"</span>
    <span class="key-pickup">"morning pickup"</span>
    <span class="key-tight">"over {project.complex.settings.fill_goal}%"</span>
    <span class="key-over">"overflow"</span>
  </p>
}

fn weekday_tick(day: Int) -> Text { weekday(day).short }

view SiteCard(site: Site, position: Int) {
  settings = project.complex.settings

  <li
    class="site-card"
    class.selected={selection.thing == :site(site.spot)}
    data-color={color_of(position)}
  >
    <div>
      <h3><SiteLetter position={position}/>" {site.bins.with_noun("bin")}"</h3>
      <p class="load">
        "{site.households.with_noun("household")}, {kilograms(site.daily_grams)} a weekday"
      </p>
    </div>
    <FillChart
      aria-label="How full site {letter(position)} gets"
      forecast={site.week}
      calendar={settings.calendar()}
      fill_goal={settings.fill_goal}
      name={weekday_name}
      tick={weekday_tick}
    />
  </li>
}
