// The figures and limits that the plan has to work with.
import widgets/toasts
import ./calendar { Pickups, Weekday }
import ./complex { Settings }
import ./field { Field }
import ./project

fn set(change: fn(edit Settings)) { project.change(it => change(edit it.settings)) }

pub view SettingsPanel() {
  live settings = project.complex.settings

  <section class="fields">
    <h3>"Waste and pickups"</h3>
    <Field
      label="Daily waste of a household"
      unit="g"
      range={:grams}
      figure={@settings.household_grams}
      on.enter={set(it => it.household_grams = value)}
    />
    <Field
      label="Extra at weekends"
      unit="%"
      range={:extra_percent}
      figure={@settings.weekend_extra}
      on.enter={set(it => it.weekend_extra = value)}
    />
    <PickupDays pickups={@settings.pickups}/>
  </section>
  <section class="fields">
    <h3>"Where sites may go"</h3>
    <Field
      label="Distance from any window, at least"
      unit="m"
      range={:meters}
      figure={@settings.window_clearance}
      on.enter={set(it => it.window_clearance = value)}
    />
    <Field
      label="Distance from a truck road, at most"
      unit="m"
      range={:meters}
      figure={@settings.truck_reach}
      on.enter={set(it => it.truck_reach = value)}
    />
    <Field
      label="Longest walk to aim for"
      unit="m"
      range={:meters}
      figure={@settings.walk_goal}
      on.enter={set(it => it.walk_goal = value)}
    />
    <Field
      label="Most sites"
      unit="sites"
      range={:sites}
      figure={@settings.most_sites}
      on.enter={set(it => it.most_sites = value)}
    />
  </section>
  <section class="fields">
    <h3>"Bins"</h3>
    <Field
      label="One bin holds"
      unit="kg"
      range={:kilograms}
      figure={@settings.bin_kilograms}
      on.enter={set(it => it.bin_kilograms = value)}
    />
    <Field
      label="Add a bin when a site fills past"
      unit="%"
      range={:fill_goal}
      figure={@settings.fill_goal}
      on.enter={set(it => it.fill_goal = value)}
    />
    <Field
      label="Most bins at one site"
      unit="bins"
      range={:bins}
      figure={@settings.most_bins}
      on.enter={set(it => it.most_bins = value)}
    />
  </section>
}

view PickupDays(pickups: Pickups) {
  fn toggle(toggled: Weekday) {
    days = Weekday.all.filter(day => pickups.has(day) != (day == toggled))
    chosen = Pickups.of(days) else return toasts.show("The truck has to come at least once a week.")
    set(it => it.pickups = chosen)
  }

  <p id="pickup-days">"The truck comes on the morning of"</p>
  <div class="days" role="group" aria-labelledby="pickup-days">
    for day in Weekday.all {
      <button aria-label={day.label} aria-pressed={pickups.has(day)} on.click={toggle(day)}>
        {day.short}
      </button>
    }
  </div>
}
