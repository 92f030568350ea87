import ./flight { Leg }

// One burn that halves the mass, so the propellant equals the 100 kg of hardware and the payload.
const doubling = Leg { ratio: 2_000_000_000, hardware: 100_000, has_payload: true }
const one_leg = Route { dry: 100_000, residual: 0, legs: [doubling] }

test "a small tank sets the capacity" {
  expect largest_payload(one_leg, Limits { tank: 130, launch: 1000 }) == some(30_000)
}

test "a small launcher sets the capacity" {
  expect largest_payload(one_leg, Limits { tank: 1000, launch: 250.001 }) == some(25_000)
}

test "a lander that only just fits has a capacity of zero, and a gram less has none" {
  expect largest_payload(one_leg, Limits { tank: 100, launch: 200 }) == some(0)
  expect largest_payload(one_leg, Limits { tank: 99.999, launch: 200 }) is none
  expect largest_payload(one_leg, Limits { tank: 100, launch: 199.999 }) is none
}

test "with nothing else to launch, the payload can be the whole launch limit" {
  empty = Route { dry: 0, residual: 0, legs: [] }
  expect largest_payload(empty, Limits { tank: 0, launch: 1_000_000 }) == some(1_000_000_000)
}
