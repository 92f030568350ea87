import ./flight { Leg }
import ./lander { Lander, Phase }
import ./manifest { route_of }
import ./parts { Part }
import ./tanks { Tank, main_tank }
import ./timeline { held_in, left_in_tank }
import ./units

const doubling = Route {
  dry: 100_000,
  unusable: 0,
  tanks: [main_tank(130)],
  legs: [
    Leg { ratio: 2_000_000_000, hardware: 100_000, has_payload: true, tank_id: 0, unusable: 0 },
  ],
}

test "the margins are those of the booked payload" {
  budget = budget_of(doubling, Terms { launch_limit: 300, payload: 40 })
  expect budget.loaded?.tank_margins == some([-10_000])
  expect budget.loaded?.launch_margin == some(20_000)
  bottleneck = Bottleneck { tanks: [true], launch: false }
  expect budget.capacity == some(Capacity { payload: 30_000, margin: -10_000, bottleneck })
}

test "the bottleneck is the limit that one more gram would break" {
  expect capacity_of(doubling, Terms { launch_limit: 250 })?.bottleneck
    == some(Bottleneck { tanks: [false], launch: true })
  expect capacity_of(doubling, Terms { launch_limit: 260 })?.bottleneck
    == some(Bottleneck { tanks: [true], launch: true })
}

test "a tank with room isn't named, even if a gram more would be off the scale" {
  gentle = Leg { ratio: 1_000_001_000, hardware: 0, has_payload: true, tank_id: 0, unusable: 0 }
  hopeless = Leg { ..gentle, ratio: 700_000_000_000_000_000 }
  route = Route {
    dry: 0,
    unusable: 0,
    tanks: List.filled_by(5, id => Tank { id, name: "Tank", size: 1_000_000 }),
    legs: [
      Leg { ..gentle, tank_id: 0, ratio: 1_000_000_000 },
      Leg { ..gentle, tank_id: 1 },
      Leg { ..hopeless, tank_id: 2 },
      Leg { ..gentle, tank_id: 3 },  // It pushes 7,000,000 tonnes, and burns 7,000 kg.
      Leg { ..gentle, tank_id: 2, ratio: 10_000_000_000_000 },
      Leg { ..hopeless, tank_id: 4 },
    ],
  }

  capacity = capacity_of(route, Terms {}) else panic("with no mass, it burns nothing")
  expect capacity.payload == 0
  expect capacity.bottleneck
    == Bottleneck { tanks: [false, true, true, false, false], launch: true }
}

// A burn in tens of m/s and tens of seconds over 200, and the kilograms that are dropped after it.
data Step { speed: u8, isp: u8, dropped: u8 }

// This flies forward, with logarithms, so it shares no arithmetic with the code.
test "the propellant that's loaded gives each speed change" (drawn: List<Step>, payload: u8) {
  steps = drawn[..min(drawn.size, 8)]
  var lander =
    Lander("Test", terms: Terms { payload: units.Kg.units(Int(payload) * 1000), reserve: 2 })

  lander.replace_tanks([main_tank(1000, unusable: 7)])
  lander.add_part(Part { id: 0, name: "Core", unit_mass: 400 })
  for step in steps {
    id = lander.add_phase(Phase {
      id: 0,
      name: "Burn",
      delta_v: units.Tenths.units(Int(step.speed) * 100),
      isp: units.Tenths.units(2000 + Int(step.isp) * 100),
    })

    lander.add_part(Part {
      id: 0,
      name: "Ballast",
      quantity: step.dropped,
      unit_mass: 1,
      leaves_after: id,
    })
  }

  loaded = budget_of(route_of(lander), lander.terms).loaded else panic("it's on the scale")
  var mass = F64(loaded.flight.launch_mass)
  for at, step in steps {
    after = mass - F64(loaded.flight.burns[at].burned)
    gained = (200.0 + F64(step.isp) * 10.0) * 9.80665 * (mass / after).ln()
    expect -1e-6 <= gained - F64(step.speed) * 10.2 <= 0.06  // A gram is worth up to 0.054 m/s.
    mass = after - F64(step.dropped) * 1250.0
  }

  expect mass == 507_000.0 + F64(payload) * 1000.0
}

// A burn as in Step, which draws on the tank that `tank` counts to.
data Draw { speed: u8, isp: u8, tank: u8, dropped: u8 }

// A size in tens of kilograms, kilograms that are unusable, and a count through the releases.
data Holder { size: u8, unusable: u8, release: u8 }

type Draws = List<Draw> where it.size <= 6
type Holders = List<Holder> where 1 <= it.size <= 8

// Any release that the lander refuses is left out, and the payload stays aboard.
fn staged_lander(draws: Draws, holders: Holders) -> Lander {
  var lander = Lander("Test", terms: Terms { launch_limit: 4000, payload: 9 })
  lander.add_part(Part { id: 0, name: "Core", unit_mass: 40, maturity: :weighed })
  for _ in 1..holders.size { lander.add_tank(Tank { id: 0, name: "Tank" }) }
  for draw in draws {
    id = lander.add_phase(Phase { id: 0, name: "Burn" })
    lander.replace_phase(Phase {
      id,
      name: "Burn",
      delta_v: units.Tenths.units(Int(draw.speed) * 40),
      isp: units.Tenths.units(2000 + Int(draw.isp) * 10),
      tank_id: lander.tanks[draw.tank % holders.size].id,
    })

    lander.add_part(Part {
      id: 0,
      name: "Ballast",
      quantity: draw.dropped,
      unit_mass: 0.1,
      maturity: :weighed,
      leaves_after: id,
    })
  }

  for at, holder in holders {
    sized = Tank {
      ..lander.tanks[at],
      size: units.Kg.units(Int(holder.size) * 10_000 + Int(holder.unusable) * 100),
      unusable: units.Kg.units(Int(holder.unusable) * 100),
    }

    lander.replace_tanks([sized])
    release = lander.phases.get(holder.release % (draws.size + 1))?.id
    lander.replace_tanks([Tank { ..sized, leaves_after: release }]) catch :tank_has_left(_, _) {
      continue
    }
  }

  lander
}

// This fills each tank, and flies forward with logarithms, taking each burn out of its own tank.
test "each tank is loaded for its own burns, and leaves with just its unusable propellant" (
  draws: Draws,
  holders: Holders,
) {
  lander = staged_lander(draws, holders)
  loaded = budget_of(route_of(lander), lander.terms).loaded else panic("it's on the scale")
  var held =
    List.filled_by(holders.size, at => lander.tanks[at].size.units - loaded.tank_margins[at])
  var dry = 49_000 + draws.sum(draw => Int(draw.dropped) * 100)
  expect dry + held.sum() == 4_000_000 - loaded.launch_margin
  for at, draw in draws {
    expect held == lander.tanks.map(tank => held_in(lander, loaded.flight, tank, at))
    (own, before) = (draw.tank % holders.size, F64(dry + held.sum()))
    held[own] -= loaded.flight.burns[at].burned
    expect held[own] >= 0 and held[own] == left_in_tank(lander, loaded.flight, at)
    gained = (200.0 + F64(draw.isp)) * 9.80665 * (before / F64(dry + held.sum())).ln()
    expect -1e-6 <= gained - F64(draw.speed) * 4.0 <= 0.1  // A gram is worth up to 0.092 m/s.
    dry -= Int(draw.dropped) * 100
    for place, tank in lander.tanks {
      if tank.leaves_after != some(lander.phases[at].id) { continue }
      expect held[place] == tank.unusable.units
      held[place] = 0
    }
  }

  expect held
    == lander.tanks.map(tank => if tank.leaves_after is none { tank.unusable.units } else { 0 })
}

test "a split moves no margin by more than its rounding" (draws: Draws, holders: Holders, at: u8) {
  var lander = staged_lander(draws, holders)
  if draws.is_empty() { return }
  whole = budget_of(route_of(lander), lander.terms).loaded else panic("it's on the scale")
  lander.split_phase(lander.phases[at % draws.size].id)
  halved = budget_of(route_of(lander), lander.terms).loaded else panic("it's on the scale")

  // Rounding moves the burn by under 3 g. Each of up to five earlier burns has a ratio under 1.7
  // and rounds again, which makes 3 into at most 6, 11, 19, 33 and then 57.
  expect (halved.launch_margin - whole.launch_margin).abs() <= 57
  for place, margin in halved.tank_margins {
    expect (margin - whole.tank_margins[place]).abs() <= 57
  }
}

fn broken_with(lander: Lander, payload: Grams) -> Bottleneck {
  terms = Terms { ..lander.terms, payload: units.Kg.units(payload) }
  loaded = budget_of(route_of(lander), terms).loaded else panic("it's on the scale")
  Bottleneck {
    tanks: loaded.tank_margins.map(margin => margin < 0),
    launch: loaded.launch_margin < 0,
  }
}

test "booking the largest payload breaks no limit, and a gram more breaks those that are named" (
  draws: Draws,
  holders: Holders,
) {
  lander = staged_lander(draws, holders)
  unbroken = Bottleneck { tanks: List.filled(holders.size, false), launch: false }
  if budget_of(route_of(lander), lander.terms).capacity is some(most) {
    expect broken_with(lander, most.payload) == unbroken
    expect broken_with(lander, most.payload + 1) == most.bottleneck and most.bottleneck != unbroken
  } else {
    expect broken_with(lander, 0) != unbroken
  }
}
