// The first burn halves the mass. Then 400 g of hardware and the payload leave, and the second burn
// takes a third of what remains.
const two_legs = Route {
  dry: 1000,
  residual: 20,
  legs: [
    Leg { ratio: 2_000_000_000, hardware: 1000, has_payload: true },
    Leg { ratio: 1_500_000_000, hardware: 600, has_payload: false },
  ],
}

test "an early burn carries the propellant for the later ones" {
  flight = fly(two_legs, 100) else panic("it's on the scale")
  expect flight.burns == [
    Burn { hardware: 1000, payload: 100, burned: 1430, left: 330 },
    Burn { hardware: 600, payload: 0, burned: 310, left: 20 },
  ]
  expect flight.propellant == 1760 and flight.launch_mass == 2860
  expect flight.burns.map(burn => (burn.mass_before(), burn.mass_after()))
    == [(2860, 1430), (930, 620)]
}

test "with no legs, only the residual is loaded" {
  expect fly(Route { ..two_legs, legs: [] }, 5)
    == some(Flight { burns: [], propellant: 20, launch_mass: 1025 })
}

test "the scale ends at a million tonnes of propellant" {
  leg = Leg { ratio: 2_000_000_000, hardware: 0, has_payload: true }
  doubling = Route { dry: 0, residual: 0, legs: [leg] }
  expect fly(doubling, 1_000_000_000_000) is not none and fly(doubling, 1_000_000_000_001) is none
}

test "a runaway route is off the scale, and doesn't overflow" {
  leg = Leg { ratio: 1_000_000_000_000_000_000, hardware: 1_000_000_000_000_000, has_payload: true }
  expect fly(Route { dry: leg.hardware, residual: 0, legs: [leg, leg, leg] }, 1) is none
}
