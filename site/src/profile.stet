// The shapes of the flight chart. Each phase is 100 units wide, and the chart is 100 high.
import ./rules/timeline { Aboard }
import ./rules/units { Grams }
import ./wording { share }

// The layers are stacked, so each one's outline is the top of it and of all that's under it.
// They're painted in this order.
pub table Layer | label: Str {
  propellant    | "Propellant"
  payload       | "Payload"
  hardware      | "Hardware"
}

fn Layer.top(self, aboard: Aboard) -> Grams {
  match self {
    :propellant => aboard.total()
    :payload => aboard.hardware + aboard.payload
    :hardware => aboard.hardware
  }
}

fn depth(mass: Grams, full_scale: Grams) -> Text { (100.0 - share(mass, full_scale)).to_fixed(1) }

// An SVG path, in which a burn is a slope and a release is a step.
pub fn outline(layer: Layer, states: [Aboard], full_scale: Grams) -> Text {
  var path = "M0 100 V{depth(layer.top(states[0]), full_scale)}"
  for at in 0..states.size - 1 {
    x = at * 100
    propellant_left = states[at].propellant - states[at].burned_until(states[at + 1])
    burned_out = Aboard { ..states[at], propellant: propellant_left }
    start = depth(layer.top(states[at]), full_scale)
    cutoff = depth(layer.top(burned_out), full_scale)
    path.add(" H{x + 10} C{x + 45} {start} {x + 45} {cutoff} {x + 80} {cutoff}")
    path.add(" H{x + 88} V{depth(layer.top(states[at + 1]), full_scale)} H{x + 100}")
  }

  "{path} V100 Z"
}

test "a burn lowers only the propellant, and a release lowers all that's above it" {
  states = [
    Aboard { hardware: 30, payload: 10, propellant: 50, unusable: 0 },
    Aboard { hardware: 25, payload: 0, propellant: 5, unusable: 0 },
  ]
  expect Layer.all.map(layer => outline(layer, states, 100)) == [
    "M0 100 V10.0 H10 C45 10.0 45 55.0 80 55.0 H88 V70.0 H100 V100 Z",
    "M0 100 V60.0 H10 C45 60.0 45 60.0 80 60.0 H88 V75.0 H100 V100 Z",
    "M0 100 V70.0 H10 C45 70.0 45 70.0 80 70.0 H88 V75.0 H100 V100 Z",
  ]
}

test "a tank's unusable propellant goes in the step, and not in the slope" {
  states = [
    Aboard { hardware: 30, payload: 0, propellant: 50, unusable: 12 },
    Aboard { hardware: 30, payload: 0, propellant: 5, unusable: 2 },
  ]
  expect outline(:propellant, states, 100)
    == "M0 100 V20.0 H10 C45 20.0 45 55.0 80 55.0 H88 V65.0 H100 V100 Z"
}
