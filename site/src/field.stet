// The fields for figures. They act on `change` and not on each key, so a half-typed number never
// moves the plan.
import widgets/toasts
import ./complex { Period }
import ./figures { Range, whole_number }
import ./period { dates_of, title_of }

// A row of a form: its words, then its input, then a unit.
pub view Field(label: Str, unit: Str, range: Range, figure: Int, on.enter: Int) {
  <label class="field">
    <span>{label}</span>
    <span class="input">
      <FigureInput label={label} range={range} figure={figure} on.enter={on.enter(value)}/>
      <span class="unit" aria-hidden="true">{unit}</span>
    </span>
  </label>
}

// This reads the text itself, since Stet's own notice for a bad number doesn't give its range. With
// a `fallback`, the field may be left blank, and then shows that.
pub view FigureInput(
  label: Str,
  range: Range,
  figure: Int?,
  fallback: Int? = none,
  on.enter: Int,
  on.clear,
) {
  fn read(entry: Str) {
    if entry.is_blank() and fallback is not none { return on.clear() }
    if whole_number(entry) is some(number) and range.has(number) { return on.enter(number) }
    or_blank = if fallback is none { "" } else { ", or leave it blank" }
    refuse(label, "a whole number from {range.least} to {range.most.with_commas()}{or_blank}")
  }

  <input
    inputmode="numeric"
    aria-label={label}
    placeholder={fallback.map(number => "{number}")}
    value={figure.map(number => "{number}") else ""}
    on.change={read(value)}
  />
}

pub fn refuse(label: Str, wanted: Str) { toasts.show("{label}: Enter {wanted}.", kind: :error) }

pub fn refuse_near(label: Str, other: Period) {
  toasts.show(
    "{label}: That's too close to “{title_of(other)}” ({dates_of(other)}). Leave at least seven days between periods.",
    kind: :error,
  )
}
