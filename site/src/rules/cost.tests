import ./flight { Leg }
import ./tanks { main_tank }

const two_legs = Route {
  dry: 10_000,
  unusable: 0,
  tanks: [main_tank(1000)],
  legs: [
    Leg { ratio: 2_000_000_000, hardware: 10_000, has_payload: true, tank_id: 0, unusable: 0 },
    Leg { ratio: 1_500_000_000, hardware: 10_000, has_payload: true, tank_id: 0, unusable: 0 },
  ],
}

test "a kilogram costs the product of the ratios that it's aboard for" {
  expect cost_of(two_legs, 0, 1000, 0) == some(Cost { burned: [0, 0], launch_mass: 1000 })
  expect cost_of(two_legs, 0, 1000, 1) == some(Cost { burned: [1000, 0], launch_mass: 2000 })
  expect cost_of(two_legs, 0, 1000, 2) == some(Cost { burned: [1500, 500], launch_mass: 3000 })
}

test "taking hardware off saves its propellant too" {
  expect saved_without(two_legs, 0, 10_000, 2) == some(30_000)
}

test "hardware that leaves early takes less than its own mass from the payload" {
  // The capacity is 20 kg, since 30 kg is 90 kg at launch.
  expect capacity_with(two_legs, 90, 3000, 2) == some(17_000)
  expect capacity_with(two_legs, 90, 3000, 1) == some(18_000)
  expect capacity_with(two_legs, 90, 21_000, 2) is none
}
