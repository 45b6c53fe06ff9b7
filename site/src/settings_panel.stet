// The figures and limits that the plan has to work with.
import widgets/toasts
import ./calendar { Pickups, Weekday }
import ./complex { Settings }
import ./field { Field }
import ./project

fn set(change: fn(edit Settings)) { project.change(it => change(edit it.settings)) }

pub view SettingsPanel() {
  live settings = project.complex.settings

  <section class="fields">
    <h3>"Waste and pickups"</h3>
    <Field label="Daily waste of a household" unit="g">
      <input
        inputmode="numeric"
        value={@settings.household_grams}
        on.change={set(it => it.household_grams = value)}
      />
    </Field>
    <Field label="Extra at weekends" unit="%">
      <input
        inputmode="numeric"
        value={@settings.weekend_extra}
        on.change={set(it => it.weekend_extra = value)}
      />
    </Field>
    <PickupDays pickups={@settings.pickups}/>
  </section>
  <section class="fields">
    <h3>"Where sites may go"</h3>
    <Field label="Distance from any window, at least" unit="m">
      <input
        inputmode="numeric"
        value={@settings.window_clearance}
        on.change={set(it => it.window_clearance = value)}
      />
    </Field>
    <Field label="Distance from a truck road, at most" unit="m">
      <input
        inputmode="numeric"
        value={@settings.truck_reach}
        on.change={set(it => it.truck_reach = value)}
      />
    </Field>
    <Field label="Longest walk to aim for" unit="m">
      <input
        inputmode="numeric"
        value={@settings.walk_goal}
        on.change={set(it => it.walk_goal = value)}
      />
    </Field>
    <Field label="Most sites" unit="sites">
      <input
        inputmode="numeric"
        value={@settings.most_sites}
        on.change={set(it => it.most_sites = value)}
      />
    </Field>
  </section>
  <section class="fields">
    <h3>"Bins"</h3>
    <Field label="One bin holds" unit="kg">
      <input
        inputmode="numeric"
        value={@settings.bin_kilograms}
        on.change={set(it => it.bin_kilograms = value)}
      />
    </Field>
    <Field label="Add a bin when a site fills past" unit="%">
      <input
        inputmode="numeric"
        value={@settings.fill_goal}
        on.change={set(it => it.fill_goal = value)}
      />
    </Field>
    <Field label="Most bins at one site" unit="bins">
      <input
        inputmode="numeric"
        value={@settings.most_bins}
        on.change={set(it => it.most_bins = value)}
      />
    </Field>
  </section>
}

view PickupDays(pickups: Pickups) {
  fn toggle(toggled: Weekday) {
    days = Weekday.all.filter(day => pickups.has(day) != (day == toggled))
    chosen = Pickups.of(days) else return toasts.show("The truck has to come at least once a week.")
    set(it => it.pickups = chosen)
  }

  <p id="pickup-days">"The truck comes on the morning of"</p>
  <div class="days" role="group" aria-labelledby="pickup-days">
    for day in Weekday.all {
      <button aria-label={day.label} aria-pressed={pickups.has(day)} on.click={toggle(day)}>
        {day.short}
      </button>
    }
  </div>
}
