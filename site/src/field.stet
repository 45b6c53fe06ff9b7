// A row of a form: its words, then the input that it's given, then a unit.
//
// The inputs act on `change` and not on each key, so a half-typed number never moves the plan.
pub view Field(label: Str, unit: Str, children: view()) {
  <label class="field">
    <span>{label}</span>
    <span class="input">children()<span class="unit" aria-hidden="true">{unit}</span></span>
  </label>
}
