// The answers that stay in view while the lander is edited, each beside the limit that it's about.
import icons { Icon }
import ../design
import ../rules/releases { release_after, release_labeled }
import ../rules/budget { Bottleneck, Budget }
import ../rules/tanks { Tank }
import ../rules/units { Grams, kilogram }
import ../wording { exact_kg, list_all, share }
import ./extra_mass { CostBar, cost_for }
import ./numbers { Kilograms, MassField }

pub view Summary() {
  terms = design.current.terms
  loaded = design.budget.loaded

  <aside class="summary" aria-label="Margins">
    <section id="capacity">
      <Capacity/>
      <MassField
        label="Booked payload"
        mass={terms.payload}
        on.change={design.change(it => it.terms.payload = value)}
      />
      <PayloadRelease/>
      <Verdict/>
    </section>
    <section id="tank">
      for at, tank in design.current.tanks {
        <TankMargin
          tank={tank}
          name={if design.has_several_tanks { design.tank_labels[at][..] } else { "Tank" }}
          spare={loaded.map(it => it.tank_margins[at])}
        />
      }
    </section>
    <section id="launch">
      <Margin
        title="Launch margin"
        limit={terms.launch_limit.units}
        spare={loaded?.launch_margin}
        what="at launch"
      />
      <MassField
        label="Launch limit"
        mass={terms.launch_limit}
        on.change={design.change(it => it.terms.launch_limit = value)}
      />
    </section>
    <section id="kilogram"><OneMoreKilogram/></section>
  </aside>
}

view TankMargin(tank: Tank, name: Str, spare: Grams?) {
  <div class="tank">
    <Margin title="{name} margin" limit={tank.size.units} spare={spare} what="of propellant"/>
    <MassField
      label="{name} size"
      mass={tank.size}
      on.change={design.change_tank(tank.id, it => it.size = value)}
    />
  </div>
}

fn describe(bottleneck: Bottleneck, tanks: [Text]) -> Text {
  var full = List<Text>()
  for at, label in tanks {
    if bottleneck.tanks[at] { full.push(label) }
  }

  if full.is_empty() { return "The launch limit is reached first." }
  if tanks.size == 1 {
    return if bottleneck.launch {
      "Both limits are reached together."
    } else {
      "The tank fills up first."
    }
  }

  fill = if full.size == 1 { "fills" } else { "fill" }
  when = if bottleneck.launch { "just as the launch limit is reached" } else { "first" }
  "{list_all(full)} {fill} up {when}."
}

test "the note names every limit that a gram more would break" {
  for (tanks, launch, note) in [
    ([false, false, false, false], true, "The launch limit is reached first."),
    ([false, true, false, false], false, "B fills up first."),
    ([true, false, false, true], false, "A and D fill up first."),
    ([false, false, true, false], true, "C fills up just as the launch limit is reached."),
    ([true, true, true, true], true, "A, B, C and D fill up just as the launch limit is reached."),
  ] {
    expect describe(Bottleneck { tanks, launch }, ["A", "B", "C", "D"]) == note
  }

  expect describe(Bottleneck { tanks: [true], launch: true }, ["A"])
    == "Both limits are reached together."
}

view Capacity() {
  <h2>"Largest payload that fits"</h2>
  if design.budget.capacity is some(capacity) {
    <p class="figure headline"><Kilograms grams={capacity.payload}/><small>" kg"</small></p>
    <p class="note">{describe(capacity.bottleneck, design.tank_labels)}</p>
  } else {
    <p class="figure headline negative">"None"</p>
    <p class="note">"Even an empty lander is too heavy."</p>
  }
}

view PayloadRelease() {
  fn choose(label: Str) {
    chosen = release_labeled(design.releases, label) else return
    design.change(lander => lander.release_payload_after(chosen.phase_id))
  }

  current = release_after(design.releases, design.current.payload_leaves_after)

  <label class="field">
    "It leaves after"
    <select value={current.label} on.change={choose(value)}>
      for release in design.releases { <option value={release.label}>{release.label}</option> }
    </select>
  </label>
}

fn verdict(budget: Budget) -> Text {
  capacity = budget.capacity else return "Cut mass or Δv, or raise a limit"
  if capacity.margin < 0 { return "Overbooked by {exact_kg(-capacity.margin)}" }
  "Fits, with {exact_kg(capacity.margin)} to spare"
}

view Verdict() {
  does_fit = design.budget.capacity is some(capacity) and capacity.margin >= 0

  <p class="verdict" class.over={not does_fit} role="status">
    <Icon name={if does_fit { icons.circle_check } else { icons.triangle_alert }}/>
    {verdict(design.budget)}
  </p>
}

view OneMoreKilogram() {
  <h2>"One more kilogram is"</h2>
  if cost_for(kilogram, design.current.phases.size) is some(found) {
    <p class="figure"><Kilograms grams={found.launch_mass}/><small>" kg at launch"</small></p>
    <CostBar extra={kilogram} burned={found.burned} full_scale={found.launch_mass}/>
    <p class="note">"If it stays aboard, it takes {exact_kg(found.burned.sum())} of propellant."</p>
  } else {
    <p class="figure negative">"Off the scale"</p>
  }
}

view Margin(title: Str, limit: Grams, spare: Grams?, what: Str) {
  <h2>{title}</h2>
  if spare is some(margin) {
    used = limit - margin
    <p class="figure"><Kilograms grams={margin}/><small>" kg"</small></p>
    <div class="gauge" class.over={margin < 0} aria-hidden="true">
      <div style.width="{share(min(used, limit), max(used, limit))}%"></div>
    </div>
    <p class="note">"{exact_kg(used)} {what}"</p>
  } else {
    <p class="figure negative">"Off the scale"</p>
  }
}
