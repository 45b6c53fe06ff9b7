// The busy periods to choose from, and the buttons that add one.
import icons { Icon }
import locale
import time
import ./agenda
import ./complex { Period, PeriodStart }
import ./period { coming_season, first_day, season_name, title_of }
import ./periods { most_periods }
import ./project
import ./words { date_and_year }

pub view PeriodList() {
  live periods = project.complex.periods

  <ul class="periods" aria-label="Periods">
    for id in @periods.ids_by_first_day() {
      period = @periods.by_id[id]
      overflowing = project.outlooks.get(id)?.overflowing_sites() else 0
      <li>
        <button class="plain" aria-current={id == agenda.id} on.click={agenda.choose(id)}>
          <strong>{title_of(period)}</strong>
          " "
          <small>"{date_and_year(first_day(period))}"</small>
          if overflowing > 0 {
            " "
            <span class="badge danger"><Icon name={icons.triangle_alert}/>"Overflows"</span>
          }
        </button>
      </li>
    }
  </ul>
  <div class="row adding">
    if @periods.is_full() {
      <small class="muted">"A drawing can have up to {most_periods} periods."</small>
    } else {
      <button class="small ghost" on.click={add_period()}>
        <Icon name={icons.plus}/>"Add a period"
      </button>
      if not @periods.by_id.any((_, period) => period.name == season_name) {
        <button class="small ghost" on.click={agenda.add(coming_season(today()))}>
          <Icon name={icons.leafy_green}/>"Plan the kimchi season"
        </button>
      }
    }
  </div>
}

pub view Invitation() {
  <div class="invitation">
    <Icon name={icons.leafy_green}/>
    <h3>"Ready for gimjang and the holidays?"</h3>
    <p>
      "Cabbage trimmings fill the bins in late autumn, and the truck stays away at Chuseok and Seollal. See which sites would overflow, where to put temporary bins, and which trucks to book."
    </p>
    <button class="primary" on.click={agenda.add(coming_season(today()))}>
      "Plan the kimchi season"
    </button>
    <button class="ghost" on.click={add_period()}><Icon name={icons.plus}/>"Add a period"</button>
  </div>
}

fn today() -> time.Date {
  now = Clock.now()
  locale.local_date(now) else time.date(now)
}

// A holiday is usually three days long.
fn add_period() {
  start = PeriodStart.of(today()) else coming_season(today()).start
  agenda.add(Period { name: "New period", start, days: 3 })
  Window.focus("period-name")
}
