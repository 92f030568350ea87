import ./flight { Leg }
import ./lander { Lander, Phase }
import ./manifest { route_of }
import ./parts { Part }
import ./tanks { Tank, main_tank }
import ./units

const doubling = Route {
  dry: 100_000,
  unusable: 0,
  tanks: [main_tank(130)],
  legs: [Leg { ratio: 2_000_000_000, hardware: 100_000, has_payload: true }],
}

test "the margins are those of the booked payload" {
  budget = budget_of(doubling, Terms { launch_limit: 300, payload: 40 })
  expect budget.loaded?.tank_margins == some([-10_000])
  expect budget.loaded?.launch_margin == some(20_000)
  bottleneck = Bottleneck { tanks: [true], launch: false }
  expect budget.capacity == some(Capacity { payload: 30_000, margin: -10_000, bottleneck })
}

test "the bottleneck is the limit that one more gram would break" {
  expect capacity_of(doubling, Terms { launch_limit: 250 })?.bottleneck
    == some(Bottleneck { tanks: [false], launch: true })
  expect capacity_of(doubling, Terms { launch_limit: 260 })?.bottleneck
    == some(Bottleneck { tanks: [true], launch: true })
}

test "a tank with room isn't named, even if a gram more would be off the scale" {
  gentle = Leg { ratio: 1_000_001_000, hardware: 0, has_payload: true }
  hopeless = Leg { ..gentle, ratio: 700_000_000_000_000_000 }
  route = Route {
    dry: 0,
    unusable: 0,
    tanks: List.filled_by(5, id => Tank { id, name: "Tank", size: 1_000_000 }),
    legs: [
      Leg { ..gentle, tank_id: 0, ratio: 1_000_000_000 },
      Leg { ..gentle, tank_id: 1 },
      Leg { ..hopeless, tank_id: 2 },
      Leg { ..gentle, tank_id: 3 },  // It pushes 7,000,000 tonnes, and burns 7,000 kg.
      Leg { ..gentle, tank_id: 2, ratio: 10_000_000_000_000 },
      Leg { ..hopeless, tank_id: 4 },
    ],
  }

  capacity = capacity_of(route, Terms {}) else panic("with no mass, it burns nothing")
  expect capacity.payload == 0
  expect capacity.bottleneck
    == Bottleneck { tanks: [false, true, true, false, false], launch: true }
}

// A burn in tens of m/s and tens of seconds over 200, and the kilograms that are dropped after it.
data Step { speed: u8, isp: u8, dropped: u8 }

// This flies forward, with logarithms, so it shares no arithmetic with the code.
test "the propellant that's loaded gives each speed change" (drawn: List<Step>, payload: u8) {
  steps = drawn[..min(drawn.size, 8)]
  var lander =
    Lander("Test", terms: Terms { payload: units.Kg.units(Int(payload) * 1000), reserve: 2 })

  lander.replace_tanks([main_tank(1000, unusable: 7)])
  lander.add_part(Part { id: 0, name: "Core", unit_mass: 400 })
  for step in steps {
    id = lander.add_phase(Phase {
      id: 0,
      name: "Burn",
      delta_v: units.Tenths.units(Int(step.speed) * 100),
      isp: units.Tenths.units(2000 + Int(step.isp) * 100),
    })

    lander.add_part(Part {
      id: 0,
      name: "Ballast",
      quantity: step.dropped,
      unit_mass: 1,
      leaves_after: id,
    })
  }

  loaded = budget_of(route_of(lander), lander.terms).loaded else panic("it's on the scale")
  var mass = F64(loaded.flight.launch_mass)
  for at, step in steps {
    after = mass - F64(loaded.flight.burns[at].burned)
    gained = (200.0 + F64(step.isp) * 10.0) * 9.80665 * (mass / after).ln()
    expect -1e-6 <= gained - F64(step.speed) * 10.2 <= 0.06  // A gram is worth up to 0.054 m/s.
    mass = after - F64(step.dropped) * 1250.0
  }

  expect mass == 507_000.0 + F64(payload) * 1000.0
}
