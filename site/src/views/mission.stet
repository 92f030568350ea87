// The flight at a glance, and a closer look at one phase of it.
import ../design
import ../profile { Layer }
import ../rules/departures { departures_after }
import ../rules/flight { Burn }
import ../rules/lander { Phase }
import ../rules/timeline
import ../rules/units { Grams }
import ../wording { rounded, share, trimmed, up_to_two }
import ./flight_chart { FlightChart }
import ./portrait { Portrait }

pub view Mission() {
  var chosen_id: Int? = none

  <section class="panel mission dark" aria-label="Flight">
    if design.current.phases.is_empty() {
      <p class="blank">"Add a phase under Burns to see the lander fly."</p>
    } else if design.budget.loaded is some(loaded) and design.timeline is some(states) {
      burns = loaded.flight.burns
      chosen =
        design.current.phases.find_where(phase => some(phase.id) == @chosen_id) else largest(burns)
      <div class="overview">
        <header>
          <h2>"Mass through the mission, in kg"</h2>
          for layer in Layer.all { <span class="key {layer.name}">{layer.label}</span> }
        </header>
        <FlightChart states={states} chosen={chosen} on.choose={@chosen_id = value}/>
      </div>
      <CloseUp
        phase={design.current.phases[chosen]}
        burn={burns[chosen]}
        left_in_tank={timeline.left_in_tank(design.current, loaded.flight, chosen)}
      />
    } else {
      <p class="blank">
        "These burns would take over a million tonnes of propellant. Check each Δv and Isp."
      </p>
    }
  </section>
}

fn largest(burns: [Burn]) -> Size {
  most = burns.map(burn => burn.burned).max()
  burns.find_where(burn => some(burn.burned) == most) else panic("there's at least one burn")
}

// `left_in_tank` is what the burn leaves in the phase's own tank.
view CloseUp(phase: Phase, burn: Burn, left_in_tank: Grams) {
  place = design.current.tank_place(phase.tank_id)
  size = design.current.tanks[place].size.units
  tank = if design.has_several_tanks { design.tank_labels[place][..] } else { "the tank" }
  leaving = departures_after(design.current, phase.id).map(departure => departure.name)

  <div class="close-up">
    <Portrait
      percent_before={min(share(left_in_tank + burn.burned, size), 100.0)}
      percent_after={min(share(left_in_tank, size), 100.0)}
      percent_burned={share(burn.burned, burn.mass_before())}
      has_payload={burn.payload > 0}
    />
    <div class="caption" aria-live="polite">
      <h3>{phase.name}</h3>
      <p>
        if burn.burned > 0 {
          "Burns {rounded(burn.burned)} kg for {trimmed("{phase.delta_v}")} m/s, "
          "leaving {rounded(left_in_tank)} kg in {tank}."
        } else {
          "Coasts with {rounded(left_in_tank)} kg in {tank}."
        }
        if not leaving.is_empty() { " Then releases {up_to_two(leaving)}." }
      </p>
    </div>
  </div>
}
