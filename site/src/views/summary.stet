// The answers that stay in view while the lander is edited, each beside the limit that it's about.
import icons { Icon }
import ../design
import ../rules/releases { release_after, release_labeled }
import ../rules/budget { Bottleneck, Budget }
import ../rules/units { Grams, kilogram }
import ../wording { exact_kg, share }
import ./extra_mass { CostBar, cost_for }
import ./numbers { Kilograms, MassField }

pub view Summary() {
  terms = design.current.terms
  tank = design.current.tanks[0]
  loaded = design.figures.loaded

  <aside class="summary" aria-label="Margins">
    <section id="capacity">
      <Capacity/>
      <MassField
        label="Booked payload"
        mass={terms.payload}
        on.change={design.change(it => it.terms.payload = value)}
      />
      <PayloadRelease/>
      <Verdict/>
    </section>
    <section id="tank">
      <Margin
        title="Tank margin"
        limit={tank.size.units}
        spare={loaded.map(it => it.tank_margins[0])}
        what="of propellant"
      />
      <MassField
        label="Tank size"
        mass={tank.size}
        on.change={design.change_tank(tank.id, it => it.size = value)}
      />
    </section>
    <section id="launch">
      <Margin
        title="Launch margin"
        limit={terms.launch_limit.units}
        spare={loaded?.launch_margin}
        what="at launch"
      />
      <MassField
        label="Launch limit"
        mass={terms.launch_limit}
        on.change={design.change(it => it.terms.launch_limit = value)}
      />
    </section>
    <section id="kilogram"><OneMoreKilogram/></section>
  </aside>
}

fn describe(bottleneck: Bottleneck) -> Str {
  if not bottleneck.tanks[0] { return "The launch limit is reached first." }
  if bottleneck.launch { "Both limits are reached together." } else { "The tank fills up first." }
}

view Capacity() {
  <h2>"Largest payload that fits"</h2>
  if design.figures.capacity is some(capacity) {
    <p class="figure headline"><Kilograms grams={capacity.payload}/><small>" kg"</small></p>
    <p class="note">{describe(capacity.bottleneck)}</p>
  } else {
    <p class="figure headline negative">"None"</p>
    <p class="note">"Even an empty lander is too heavy."</p>
  }
}

view PayloadRelease() {
  fn choose(label: Str) {
    chosen = release_labeled(design.choices, label) else return
    design.change(lander => lander.release_payload_after(chosen.phase_id))
  }

  current = release_after(design.choices, design.current.payload_leaves_after)

  <label class="field">
    "It leaves after"
    <select value={current.label} on.change={choose(value)}>
      for release in design.choices { <option value={release.label}>{release.label}</option> }
    </select>
  </label>
}

fn verdict(budget: Budget) -> Text {
  capacity = budget.capacity else return "Cut mass or Δv, or raise a limit"
  if capacity.margin < 0 { return "Overbooked by {exact_kg(-capacity.margin)}" }
  "Fits, with {exact_kg(capacity.margin)} to spare"
}

view Verdict() {
  does_fit = design.figures.capacity is some(capacity) and capacity.margin >= 0

  <p class="verdict" class.over={not does_fit} role="status">
    <Icon name={if does_fit { icons.circle_check } else { icons.triangle_alert }}/>
    {verdict(design.figures)}
  </p>
}

view OneMoreKilogram() {
  <h2>"One more kilogram is"</h2>
  if cost_for(kilogram, design.current.phases.size) is some(found) {
    <p class="figure"><Kilograms grams={found.launch_mass}/><small>" kg at launch"</small></p>
    <CostBar extra={kilogram} burned={found.burned} full_scale={found.launch_mass}/>
    <p class="note">"If it stays aboard, it takes {exact_kg(found.burned.sum())} of propellant."</p>
  } else {
    <p class="figure negative">"Off the scale"</p>
  }
}

view Margin(title: Str, limit: Grams, spare: Grams?, what: Str) {
  <h2>{title}</h2>
  if spare is some(margin) {
    used = limit - margin
    <p class="figure"><Kilograms grams={margin}/><small>" kg"</small></p>
    <div class="gauge" class.over={margin < 0} aria-hidden="true">
      <div style.width="{share(min(used, limit), max(used, limit))}%"></div>
    </div>
    <p class="note">"{exact_kg(used)} {what}"</p>
  } else {
    <p class="figure negative">"Off the scale"</p>
  }
}
