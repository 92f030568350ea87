// The lander's mass from launch to the end, with a button over each phase.
import ../design
import ../profile { Layer, outline }
import ../rules/timeline { Aboard }
import ../rules/units { Grams }
import ../wording { rounded, share }

pub view FlightChart(states: [Aboard], chosen: Size, on.choose: Int) {
  phases = design.current.phases
  limit = design.current.terms.launch_limit.units
  full_scale = max(limit, states[0].total())

  <div class="scroller">
    <div class="chart">
      <div class="plot">
        <svg viewBox="0 0 {phases.size * 100} 100" preserveAspectRatio="none" aria-hidden="true">
          for layer in Layer.all {
            <path class={layer.name} d={outline(layer, states, full_scale)}/>
          }
        </svg>
        <div
          class="limit"
          class.over={states[0].total() > limit}
          style.bottom="{share(limit, full_scale)}%"
        >
          <span>"Launch limit {rounded(limit, places: 0)} kg"</span>
        </div>
      </div>
      for at, phase in phases {
        <PhaseColumn
          name={phase.name}
          from={states[at]}
          to={states[at + 1]}
          full_scale={full_scale}
          aria-pressed={at == chosen}
          on.click={on.choose(phase.id)}
        />
      }
    </div>
  </div>
}

view PhaseColumn(name: Str, from: Aboard, to: Aboard, full_scale: Grams, ...button) {
  height = share(from.total(), full_scale)
  (burned, released) = (from.burned_until(to), from.released_until(to))

  <button class="plain phase" aria-label="Show {name}" ...>
    <span class="sky">
      <span class="mass" style.bottom="{height}%">{rounded(from.total(), places: 0)}</span>
    </span>
    <b>{name}</b>
    <small class="burned">
      if burned > 0 { "burns {rounded(burned)}" }
    </small>
    <small>
      if released > 0 { "releases {rounded(released)}" }
    </small>
  </button>
}
