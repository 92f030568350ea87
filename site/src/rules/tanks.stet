// A tank holds propellant that no other tank can use. Its hardware is listed with the parts.
import json { Json }
import unicode
import ./labels { can_be_told_apart, label_offered, with_number }
import ./units { Mass, Name }

pub data Tank {
  key id: Int,
  name: Name,
  size: Mass = 0,
  // This is loaded and can never be burned, so it's aboard for as long as the tank is.
  unusable: Mass = 0,
  // This is the id of the phase after whose burn the tank leaves, or none if it stays aboard.
  leaves_after: Int? = none,
}

pub Tank is Json

// The tank that a lander starts with.
pub fn main_tank(size: Mass, unusable: Mass = 0) -> Tank {
  Tank { id: 0, name: "Main tank", size, unusable }
}

pub fn tank_labels(tanks: [Tank]) -> List<Text> {
  claim result.size == tanks.size
  claim every at, label in result {
    every earlier in 0..at { result[earlier] != label }
  }

  names = tanks.map(tank => "{unicode.trim(tank.name)}")
  if can_be_told_apart(names) { return names }
  List.filled_by(names.size, at => with_number(at + 1, names[at]))
}

pub fn tank_labeled(tanks: [Tank], label: Str) -> Tank? {
  tanks[try label_offered(tank_labels(tanks), label)]
}

test "tanks are numbered only if their names don't tell them apart" {
  (fuel, spare) = (Tank { id: 7, name: "Fuel" }, Tank { id: 3, name: "Stays aboard" })
  expect tank_labels([fuel, spare]) == ["Fuel", "Stays aboard"]
  expect tank_labels([fuel, spare, Tank { id: 5, name: " fuel" }])
    == ["1. Fuel", "2. Stays aboard", "3. fuel"]
}
