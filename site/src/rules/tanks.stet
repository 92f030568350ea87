// A tank holds propellant that no other tank can use. Its hardware is listed with the parts.
import json { Json }
import ./units { Mass, Name }

pub data Tank {
  key id: Int,
  name: Name,
  size: Mass = 0,
  // This is loaded and can never be burned, so it's aboard for as long as the tank is.
  unusable: Mass = 0,
  // This is the id of the phase after whose burn the tank leaves, or none if it stays aboard.
  leaves_after: Int? = none,
}

pub Tank is Json

// The tank that a lander starts with.
pub fn main_tank(size: Mass, unusable: Mass = 0) -> Tank {
  Tank { id: 0, name: "Main tank", size, unusable }
}
