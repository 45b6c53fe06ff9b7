// The plan for an ordinary week: its problems, and a card for each site.
import icons { Icon }
import ./calendar { weekday }
import ./chart { FillChart }
import ./layouts
import ./markers { SiteLetter, color_of }
import ./next_steps { NextSteps }
import ./plan { Site }
import ./project
import ./selection
import ./report { Problem }
import ./words { for_more_sites, kilograms, letter, overflow_days, weekday_name }

pub view PlanPanel(problems: [Problem]) {
  households = project.plan.sites.sum(site => site.households)
  has_plan = not project.complex.entrances.is_empty() and not project.plan.sites.is_empty()
  keeps_sites = project.complex.keeps_sites()

  <NextSteps complex={project.complex}/>
  <Verdict problems={problems} is_clear={has_plan and problems.is_empty()}>
    "All {households.with_noun("household")} can walk to a site within {project.complex.settings.walk_goal} m, and nothing overflows in an ordinary week."
  </Verdict>

  // If an edit has left no plan, the switch can still be turned off.
  if has_plan or keeps_sites { <KeepSwitch is_on={keeps_sites}/> }
  if not has_plan { return }
  if project.plan.sites.any(site => not site.week.overflows().is_empty()) {
    <p class="advice muted">
      if keeps_sites {
        "More pickup days or more bins at a site may help. They're both in Settings. {for_more_sites}"
      } else {
        "More pickup days, more sites or more bins at a site may help. They're all in Settings."
      }
    </p>
  }
  <div class="row">
    <button class="primary" disabled={keeps_sites} on.click={layouts.retry()}>
      <Icon name={icons.shuffle}/>"Try another layout"
    </button>
    if not project.complex.passed_over.is_empty() {
      <button class="ghost" disabled={keeps_sites} on.click={layouts.back_to_first()}>
        "Back to the first"
      </button>
    }
  </div>
  <ChartKey/>
  <ul class="sites">
    for position, site in project.plan.sites key site.spot.rank() {
      <SiteCard site={site} position={position}/>
    }
  </ul>
}

view KeepSwitch(is_on: Bool) {
  <label class="keep">
    <input
      type="checkbox"
      role="switch"
      checked={is_on}
      on.change={if checked { layouts.keep_sites() } else { layouts.release_sites() }}
    />
    "Keep these sites"
  </label>
}

// Lists the problems. Its children are the all-clear.
pub view Verdict(problems: [Problem], is_clear: Bool, children: view()) {
  <div class="verdict" role="status">
    for i, problem in problems key i {
      icon = if problem.severity == :advice { icons.lightbulb } else { icons.triangle_alert }
      <p class="note {problem.severity.name}"><Icon name={icon}/>{problem.text}</p>
    }
    if is_clear {
      <p class="note success"><Icon name={icons.circle_check}/><span>children()</span></p>
    }
  </div>
}

pub view ChartKey(is_of_period: Bool = false) {
  <p class="chart-key">
    <span>"Percent full each evening"</span>
    if is_of_period {
      <span class="key-pickup">"usual pickup"</span>
      <span class="key-missed">"missed"</span>
      <span class="key-extra">"extra"</span>
    } else {
      <span class="key-pickup">"morning pickup"</span>
    }
    <span class="key-tight">"over {project.complex.settings.fill_goal}%"</span>
    <span class="key-over">"overflow"</span>
  </p>
}

fn weekday_tick(day: Int) -> Text { weekday(day).short }

view SiteCard(site: Site, position: Int) {
  settings = project.complex.settings
  name = "site {letter(position)}"

  <li
    class="site-card"
    class.selected={selection.thing == :site(site.spot)}
    data-color={color_of(position)}
  >
    <div>
      <h3>
        <button
          class="plain"
          aria-label="Select {name}"
          on.click={selection.select(:site(site.spot))}
        >
          <SiteLetter position={position}/>
          " {site.bins.with_noun("bin")}"
        </button>
        if project.complex.pins.has(site.spot) {
          <button
            class="small pinned"
            aria-label="Unpin {name}"
            on.click={layouts.unpin(site.spot)}
          >
            <Icon name={icons.plug_zap}/>"Unpin"
          </button>
        } else {
          <button class="small ghost" aria-label="Pin {name}" on.click={layouts.pin(site)}>
            <Icon name={icons.plug_zap}/>"Pin"
          </button>
        }
      </h3>
      <p class="load">
        "{site.households.with_noun("household")}, "
        <span>"{kilograms(site.daily_grams)} a weekday"</span>
      </p>
      if project.complex.pins.get(site.spot) is some(pin) {
        <p class="wired">"{pin.bins} wired, {site.bins - pin.bins} new"</p>
      }
    </div>
    <FillChart
      aria-label="How full {name} gets"
      forecast={site.week}
      calendar={settings.calendar()}
      fill_goal={settings.fill_goal}
      name={weekday_name}
      tick={weekday_tick}
    />
    if not site.week.overflows().is_empty() {
      <p class="overflow">"Overflows {overflow_days(site.week, weekday_name)}"</p>
    }
  </li>
}
