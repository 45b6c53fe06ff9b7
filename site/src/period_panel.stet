// A busy period: its figures, its extra bins and a chart for each site.
import icons { Icon }
import time
import widgets/toasts
import ./agenda
import ./booking { with_pickups }
import ./chart { FillChart }
import ./complex { Period, PeriodDays, PeriodStart }
import ./field { Field, refuse }
import ./markers { SiteLetter, color_of }
import ./outlook { Outlook, SiteOutlook }
import ./plan_panel { ChartKey, Verdict }
import ./project
import ./period { calendar_for, dates_of, first_day, removal_day, title_of }
import ./period_list { Invitation, PeriodList }
import ./truck_dates { TruckDates }
import ./words { date_name, day_of_month, letter }

// A chart with more days than this has no room for a number on each.
const most_labeled_days = 18

pub view PeriodPanel() {
  if agenda.id is some(id) and agenda.period is some(period) and agenda.outlook is some(outlook) {
    <PeriodList/>
    <PeriodFields key={id} id={id} period={period}/>
    <TruckDates key={id} id={id} period={period}/>
    <Verdict
      problems={outlook.problems}
      is_clear={not project.plan.sites.is_empty() and not outlook.has_danger()}
    >
      if outlook.extras() == 0 {
        "Nothing overflows, even without extra bins."
      } else {
        "With the extra bins, nothing overflows."
      }
    </Verdict>
    if not outlook.pickups.is_empty() {
      <button
        class="primary"
        on.click={agenda.change(id, it => it = with_pickups(it, outlook.pickups))}
      >
        <Icon name={icons.truck}/>"Book {outlook.pickups.size.with_noun("pickup")}"
      </button>
    }
    if project.plan.sites.is_empty() {
      <p class="muted">"Once the plan has sites, their extra bins will be shown here."</p>
    } else {
      <PeriodPlan period={period} outlook={outlook}/>
    }
    <button class="ghost" on.click={agenda.remove(id)}>"Remove this period"</button>
  } else {
    <Invitation/>
  }
}

view PeriodFields(id: Int, period: Period) {
  fn set_length(days: PeriodDays) {
    if agenda.change(id, it => it.days = days) is some(other) { refuse_near("Length", other) }
  }

  <section class="fields">
    <label class="field">
      "Name"
      <input
        id="period-name"
        value={period.name}
        on.change={agenda.change(id, it => it.name = value)}
      />
    </label>
    <StartField id={id} start={period.start}/>
    <Field
      label="Length"
      unit="days"
      range={:period_days}
      figure={period.days}
      on.enter={set_length(value)}
    />
    <Field
      label="Extra waste each day"
      unit="%"
      range={:extra_percent}
      figure={period.extra}
      on.enter={agenda.change(id, it => it.extra = value)}
    />
    <Field
      label="Spare bins to borrow"
      unit="bins"
      range={:spare_bins}
      figure={period.spare_bins}
      on.enter={agenda.change(id, it => it.spare_bins = value)}
    />
    <Field
      label="Most extras at one site"
      unit="bins"
      range={:bins}
      figure={period.most_at_a_site}
      on.enter={agenda.change(id, it => it.most_at_a_site = value)}
    />
  </section>
}

fn refuse_near(label: Str, other: Period) {
  toasts.show(
    "{label}: That's too close to “{title_of(other)}” ({dates_of(other)}). Leave at least seven days between periods.",
    kind: :error,
  )
}

// A date field changes with each key, so a typed date waits for Enter, or for the field to be left.
// A picked one counts at once. But some browsers report each date that's passed in the pop-up
// calendar, so a pick is on trial until the field is next pressed or left.
view StartField(id: Int, start: time.Date) {
  var shown: time.Date? = start
  var is_typing = false

  // A date that's too close stays in the field until that's left, since the calendar may be open.
  var refused: time.Date? = none

  task follow_undo {
    restart on start

    if @refused is none { @shown = start }
  }

  live allowed = if @shown is some(date) { PeriodStart.of(date) } else { none }

  fn try_date() {
    date = copy @allowed
    in_the_way = agenda.try_change(id, it => it.start = date else it.start)
    if in_the_way is some(other) and @refused != @shown { refuse_near("First day", other) }
    @refused = if in_the_way is none { none } else { @shown }
  }

  fn leave() {
    try_date()
    project.end_trial()
    if @allowed is none { refuse("First day", "a date in the years 2000 to 2999") }
    @refused = none
    @shown = project.complex.periods.by_id.get(id)?.start
  }

  fn press(is_typed: Bool) {
    project.end_trial()
    @is_typing = is_typed
  }

  <label class="field">
    "First day"
    <input
      type="date"
      min="2000-01-01"
      max="2999-12-31"
      value={edit @shown}
      on.pointerdown={press(false)}
      on.keydown={press(not may_open_calendar(event))}
      on.keyup={@is_typing = false}
      on.change={if not @is_typing { try_date() }}
      on.blur={leave()}
      on.keydown.enter={leave()}
    />
  </label>
}

// The field doesn't hear such a key's release, which goes to the calendar.
fn may_open_calendar(event: KeyEvent) -> Bool {
  event.key is " " | "Enter" | "F4" or (event.alt and event.key == "ArrowDown")
}

view PeriodPlan(period: Period, outlook: Outlook) {
  extras = outlook.extras()

  if extras > 0 {
    <p class="schedule">
      "Put out "
      <strong>{extras.with_noun("extra bin")}</strong>
      " on {date_name(first_day(period))}, until the pickup on {date_name(removal_day(project.complex, period))}."
    </p>
  }
  <ChartKey is_of_period={true}/>
  <ul class="sites">
    for position, site in outlook.sites key position {
      <PeriodCard period={period} site={site} position={position}/>
    }
  </ul>
}

view PeriodCard(period: Period, site: SiteOutlook, position: Int) {
  bins = project.plan.sites.get(position)?.bins else return
  peak = site.forecast.peak()

  <li class="site-card in-period" data-color={color_of(position)}>
    <h3>
      <span>
        <SiteLetter position={position}/>
        " {bins.with_noun("bin")}"
        if site.extras > 0 { <span class="extras">" + {site.extras} extra"</span> }
      </span>
      <small>"Peaks at {site.forecast.percent_full(peak)}% on {date_name(peak.day)}"</small>
    </h3>
    <FillChart
      aria-label="How full site {letter(position)} gets in this period"
      class.dense={site.forecast.evenings.size > most_labeled_days}
      forecast={site.forecast}
      calendar={calendar_for(project.complex, period)}
      fill_goal={project.complex.settings.fill_goal}
      name={date_name}
      tick={day_of_month}
    />
    if site.warning is some(warning) { <p class="overflow">{warning}</p> }
  </li>
}
