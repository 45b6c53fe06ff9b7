// A busy period: its figures, its extra bins and a chart for each site.
import icons { Icon }
import ./agenda
import ./booking { with_pickups }
import ./chart { FillChart }
import ./complex { Period, PeriodDays }
import ./field { Field, refuse_near }
import ./first_day_field { FirstDayField }
import ./markers { SiteLetter, color_of }
import ./outlook { Outlook, SiteOutlook }
import ./plan_panel { ChartKey, Verdict }
import ./project
import ./period { calendar_for, first_day, span_end }
import ./period_list { Invitation, PeriodList }
import ./truck_dates { TruckDates }
import ./words { date_name, day_of_month, letter }

// A chart with more days than this has no room for a number on each.
const most_labeled_days = 18

pub view PeriodPanel() {
  if agenda.id is some(id) and agenda.period is some(period) and agenda.outlook is some(outlook) {
    <PeriodList/>
    <PeriodFields key={id} id={id} period={period}/>
    <TruckDates key={id} id={id} period={period}/>
    <Verdict
      problems={outlook.problems}
      is_clear={not project.plan.sites.is_empty() and not outlook.has_danger()}
    >
      if outlook.extras() == 0 {
        "Nothing overflows, even without extra bins."
      } else {
        "With the extra bins, nothing overflows."
      }
    </Verdict>
    if not outlook.pickups.is_empty() {
      <button
        class="primary"
        on.click={agenda.change(id, it => it = with_pickups(it, outlook.pickups))}
      >
        <Icon name={icons.truck}/>"Book {outlook.pickups.size.with_noun("pickup")}"
      </button>
    }
    if project.plan.sites.is_empty() {
      <p class="muted">"Once the plan has sites, their extra bins will be shown here."</p>
    } else {
      <PeriodPlan period={period} outlook={outlook}/>
    }
    <button class="ghost" on.click={agenda.remove(id)}>"Remove this period"</button>
  } else {
    <Invitation/>
  }
}

view PeriodFields(id: Int, period: Period) {
  fn set_length(days: PeriodDays) {
    if agenda.change(id, it => it.days = days) is some(other) { refuse_near("Length", other) }
  }

  <section class="fields">
    <label class="field">
      "Name"
      <input
        id="period-name"
        value={period.name}
        on.change={agenda.change(id, it => it.name = value)}
      />
    </label>
    <FirstDayField id={id} start={period.start}/>
    <Field
      label="Length"
      unit="days"
      range={:period_days}
      figure={period.days}
      on.enter={set_length(value)}
    />
    <Field
      label="Extra waste each day"
      unit="%"
      range={:extra_percent}
      figure={period.extra}
      on.enter={agenda.change(id, it => it.extra = value)}
    />
    <Field
      label="Spare bins to borrow"
      unit="bins"
      range={:spare_bins}
      figure={period.spare_bins}
      on.enter={agenda.change(id, it => it.spare_bins = value)}
    />
    <Field
      label="Most extras at one site"
      unit="bins"
      range={:bins}
      figure={period.most_at_a_site}
      on.enter={agenda.change(id, it => it.most_at_a_site = value)}
    />
  </section>
}

view PeriodPlan(period: Period, outlook: Outlook) {
  extras = outlook.extras()

  if extras > 0 {
    <p class="schedule">
      "Put out "
      <strong>{extras.with_noun("extra bin")}</strong>
      " on {date_name(first_day(period))}, until the pickup on {date_name(span_end(project.complex, period))}."
    </p>
  }
  <ChartKey is_of_period={true}/>
  <ul class="sites">
    for position, site in outlook.sites key position {
      <PeriodCard period={period} site={site} position={position}/>
    }
  </ul>
}

view PeriodCard(period: Period, site: SiteOutlook, position: Int) {
  bins = project.plan.sites.get(position)?.bins else return
  peak = site.forecast.peak()

  <li class="site-card in-period" data-color={color_of(position)}>
    <h3>
      <span>
        <SiteLetter position={position}/>
        " {bins.with_noun("bin")}"
        if site.extras > 0 { <span class="extras">" + {site.extras} extra"</span> }
      </span>
      <small>"Peaks at {site.forecast.percent_full(peak)}% on {date_name(peak.day)}"</small>
    </h3>
    <FillChart
      aria-label="How full site {letter(position)} gets in this period"
      class.dense={site.forecast.evenings.size > most_labeled_days}
      forecast={site.forecast}
      calendar={calendar_for(project.complex, period)}
      fill_goal={project.complex.settings.fill_goal}
      name={date_name}
      tick={day_of_month}
      names_pickups={true}
    />
    if site.warning is some(warning) { <p class="overflow">{warning}</p> }
  </li>
}
