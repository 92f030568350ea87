// The flight at a glance, and a closer look at one phase of it.
import ../design
import ../profile { Layer }
import ../rules/releases { departures }
import ../rules/flight { Burn }
import ../rules/lander { Phase }
import ../wording { rounded, share, trimmed }
import ./flight_chart { FlightChart }
import ./portrait { Portrait }

pub view Mission() {
  var chosen_id: Int? = none

  <section class="panel mission dark" aria-label="Flight">
    if design.current.phases.is_empty() {
      <p class="blank">"Add a phase under Burns to see the lander fly."</p>
    } else if design.figures.loaded is some(loaded) and design.states is some(states) {
      burns = loaded.flight.burns
      chosen =
        design.current.phases.find_where(phase => some(phase.id) == @chosen_id) else largest(burns)
      <div class="overview">
        <header>
          <h2>"Mass through the mission, in kg"</h2>
          for layer in Layer.all { <span class="key {layer.name}">{layer.label}</span> }
        </header>
        <FlightChart states={states} chosen={chosen} on.choose={@chosen_id = value}/>
      </div>
      <CloseUp phase={design.current.phases[chosen]} burn={burns[chosen]}/>
    } else {
      <p class="blank">
        "These burns would take over a million tonnes of propellant. Check each Δv and Isp."
      </p>
    }
  </section>
}

fn largest(burns: [Burn]) -> Size {
  most = burns.map(burn => burn.burned).max()
  burns.find_where(burn => some(burn.burned) == most) else panic("there's at least one burn")
}

view CloseUp(phase: Phase, burn: Burn) {
  tank = design.current.tanks[0].size.units
  leaving = departures(design.current, phase.id).map(departure => departure.name)

  <div class="close-up">
    <Portrait
      percent_before={min(share(burn.left + burn.burned, tank), 100.0)}
      percent_after={min(share(burn.left, tank), 100.0)}
      percent_burned={share(burn.burned, burn.mass_before())}
      has_payload={burn.payload > 0}
    />
    <div class="caption" aria-live="polite">
      <h3>{phase.name}</h3>
      <p>
        if burn.burned > 0 {
          "Burns {rounded(burn.burned)} kg for {trimmed("{phase.delta_v}")} m/s, "
          "leaving {rounded(burn.left)} kg in the tank."
        } else {
          "Coasts with {rounded(burn.left)} kg in the tank."
        }
        if not leaving.is_empty() { " Then releases {list_briefly(leaving)}." }
      </p>
    </div>
  </div>
}

fn list_briefly(names: [Text]) -> Text {
  if names.size <= 2 { names.join(" and ") } else { "{names[0]} and {names.size - 1} more" }
}
