import widgets/toasts
import ../rules/units { Grams, Kg, Mass }
import ../wording

// A mass in kilograms, with its grams set more quietly.
pub view Kilograms(grams: Grams) {
  (whole, fraction) = wording.split_kg(grams)

  <span class="kg" class.negative={grams < 0}>{whole}<span class="grams">{fraction}</span></span>
}

pub view MassCell(mass: Kg?) {
  if mass is some(known) { <Kilograms grams={known.units}/> } else { "–" }
}

// An entry that isn't a mass is turned down, and the field goes back to what it had.
pub view MassField(label: Str, mass: Kg, on.change: Mass) {
  fn offer(typed: Kg) {
    if Mass.of(typed) is some(valid) { return on.change(valid) }
    toasts.show("{label} must be from 0 to 1,000,000 kg.", kind: :error)
  }

  <Field label={label} unit="kg">
    <input aria-label={label} inputmode="decimal" value={mass} on.change={offer(value)}/>
  </Field>
}

pub view Field(label: Str, unit: Str, children: view()) {
  <label class="field">{label}<span class="input">children() <span>{unit}</span></span></label>
}
