// Finds the largest payload that a route can carry.
import json { Json }
import ./flight { Route, fly, needed }
import ./units { Mass }

// `tank` is the propellant that the tanks hold, and `launch` is the most that the launcher takes.
pub data Limits { tank: Mass, launch: Mass }
pub Limits is Json

pub spec fn is_within(route: Route, limits: Limits, payload: Size) -> Bool {
  propellant = needed(route, payload, 0)
  propellant <= limits.tank.units and route.dry + payload + propellant <= limits.launch.units
}

pub fn fits(route: Route, limits: Limits, payload: Size) -> Bool {
  claim result == is_within(route, limits, payload)

  flown = fly(route, payload) else return false
  flown.propellant <= limits.tank.units and flown.launch_mass <= limits.launch.units
}

// Returns none if the lander doesn't fit even with no payload.
pub fn largest_payload(route: Route, limits: Limits) -> Size? {
  // Every payload up to the answer respects both limits, and no heavier one does.
  claim every payload: Size {
    is_within(route, limits, payload) == (result is some(most) and payload <= most)
  }

  if not fits(route, limits, 0) {
    proof is_a_threshold(route, limits, 0)
    return none
  }

  var fitting: Size = 0, too_heavy: Size = limits.launch.units + 1
  while too_heavy - fitting > 1 {
    invariant is_within(route, limits, fitting) and not is_within(route, limits, too_heavy)

    middle = (fitting + too_heavy) / 2
    if fits(route, limits, middle) { fitting = middle } else { too_heavy = middle }
  }

  proof is_a_threshold(route, limits, fitting)
  proof is_a_threshold(route, limits, too_heavy)
  fitting
}

// If a payload fits then so do all lighter ones, and if it doesn't then no heavier one does.
proof fn is_a_threshold(route: Route, limits: Limits, payload: Size) {
  spec does_fit = is_within(route, limits, payload)
  claim every other: Size {
    if does_fit and other <= payload { is_within(route, limits, other) }
  } by {
    flight.more_needs_more(route, other, payload, 0)
  }

  claim every other: Size {
    if not does_fit and other >= payload { not is_within(route, limits, other) }
  } by {
    flight.more_needs_more(route, payload, other, 0)
  }
}
