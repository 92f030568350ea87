import ./tanks { main_tank }

// The first burn halves the mass. Then 400 g of hardware and the payload leave, and the second burn
// takes a third of what remains.
const two_legs = Route {
  dry: 1000,
  unusable: 20,
  tanks: [main_tank(2, unusable: 0.02)],
  legs: [
    Leg { ratio: 2_000_000_000, hardware: 1000, has_payload: true, tank_id: 0, unusable: 20 },
    Leg { ratio: 1_500_000_000, hardware: 600, has_payload: false, tank_id: 0, unusable: 20 },
  ],
}

test "an early burn carries the propellant for the later ones" {
  flight = fly(two_legs, 100) else panic("it's on the scale")
  expect flight.burns == [
    Burn {
      hardware: 1000,
      payload: 100,
      tank_id: 0,
      burned: 1430,
      propellant_left: 330,
      unusable: 20,
    },
    Burn { hardware: 600, payload: 0, tank_id: 0, burned: 310, propellant_left: 20, unusable: 20 },
  ]
  expect flight.propellant == 1760 and flight.launch_mass == 2860
  expect flight.burns.map(burn => (burn.mass_before(), burn.mass_after()))
    == [(2860, 1430), (930, 620)]
}

test "each tank is loaded for its own burns, and one that has left weighs on no later burn" {
  lower = Tank { id: 1, name: "Lower", unusable: 0.05 }
  upper = Tank { id: 2, name: "Upper", unusable: 0.02 }
  staged = Route {
    dry: 1000,
    unusable: 70,
    tanks: [lower, upper],
    legs: [
      Leg { ..two_legs.legs[0], tank_id: 1, unusable: 70 },
      Leg { ..two_legs.legs[1], tank_id: 2, unusable: 20 },
    ],
  }

  flight = fly(staged, 100) else panic("it's on the scale")
  expect flight.burns.map(burn => burn.burned) == [1480, 310]
  expect flight.load(lower) == 1530 and flight.load(upper) == 330 and flight.propellant == 1860
}

test "with no legs, only the unusable propellant is loaded" {
  expect fly(Route { ..two_legs, legs: [] }, 5)
    == some(Flight { burns: [], propellant: 20, launch_mass: 1025 })
}

test "the scale ends at a million tonnes of propellant" {
  leg = Leg { ratio: 2_000_000_000, hardware: 0, has_payload: true, tank_id: 0, unusable: 0 }
  doubling = Route { dry: 0, unusable: 0, tanks: [main_tank(0)], legs: [leg] }
  expect fly(doubling, 1_000_000_000_000) is not none and fly(doubling, 1_000_000_000_001) is none
}

test "a runaway route is off the scale, and doesn't overflow" {
  leg = Leg {
    ratio: 1_000_000_000_000_000_000,
    hardware: 1_000_000_000_000_000,
    has_payload: true,
    tank_id: 0,
    unusable: 0,
  }

  expect fly(
    Route { dry: leg.hardware, unusable: 0, tanks: [main_tank(0)], legs: [leg, leg, leg] },
    1,
  ) is none
}
