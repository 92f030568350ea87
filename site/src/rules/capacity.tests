import ./flight { Leg }
import ./tanks { main_tank }

// One burn that halves the mass, so the propellant equals the 100 kg of hardware and the payload.
const doubling = Leg {
  ratio: 2_000_000_000,
  hardware: 100_000,
  has_payload: true,
  tank_id: 0,
  unusable: 0,
}

fn one_leg(tank_size: Mass) -> Route {
  Route { dry: 100_000, unusable: 0, tanks: [main_tank(tank_size)], legs: [doubling] }
}

test "a small tank sets the capacity" { expect largest_payload(one_leg(130), 1000) == some(30_000) }

test "a small launcher sets the capacity" {
  expect largest_payload(one_leg(1000), 250.001) == some(25_000)
}

test "a lander that only just fits has a capacity of zero, and a gram less has none" {
  expect largest_payload(one_leg(100), 200) == some(0)
  expect largest_payload(one_leg(99.999), 200) is none
  expect largest_payload(one_leg(100), 199.999) is none
}

test "with nothing else to launch, the payload can be the whole launch limit" {
  empty = Route { dry: 0, unusable: 0, tanks: [main_tank(0)], legs: [] }
  expect largest_payload(empty, 1_000_000) == some(1_000_000_000)
}

test "a full tank can't borrow room in another" {
  route = Route {
    dry: 100_000,
    unusable: 0,
    tanks: [main_tank(10_000), Tank { id: 1, name: "Upper", size: 110 }],
    legs: [doubling, Leg { ..doubling, tank_id: 1 }],
  }

  expect largest_payload(route, 10_000) == some(10_000)
}
