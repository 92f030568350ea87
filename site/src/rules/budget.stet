// The figures that the page reports for a lander.
import ./capacity { Limits, is_within, largest_payload }
import ./flight { Flight, Route, fly, needed }
import ./lander { Terms }
import ./units { Grams }

// A margin is the limit less what's used, so it's negative when the limit is broken.
pub data Loaded { flight: Flight, tank_margin: Grams, launch_margin: Grams }

pub type Bottleneck = tank | launch | both

// `margin` is what's left of the capacity after the booked payload.
pub data Capacity { payload: Size, margin: Grams, bottleneck: Bottleneck }

// `loaded` is the lander with its booked payload, or none if that's off the scale. `capacity` is
// none if it doesn't fit even with no payload.
pub data Budget { loaded: Loaded?, capacity: Capacity? }

pub fn budget_of(route: Route, terms: Terms) -> Budget {
  spec limits = terms.limits
  spec booked = terms.payload.units
  claim every payload: Size {
    is_within(route, limits, payload) == (result.capacity is some(most) and payload <= most.payload)
  }

  claim if result.capacity is some(most) { most.margin == most.payload - booked }
  claim (result.loaded is none) == (needed(route, booked, 0) > flight.most_propellant)
  claim if result.loaded is some(loaded) {
    loaded.tank_margin == limits.tank.units - needed(route, booked, 0)
      and loaded.launch_margin
        == limits.launch.units - route.dry - booked - needed(route, booked, 0)
  }

  // The limit that's named is the one that a gram more of payload would break.
  claim if result.capacity is some(most) {
    every over: Size {
      if over == most.payload + 1 {
        propellant = needed(route, over, 0)
        (most.bottleneck != :launch) == (propellant > limits.tank.units)
          and (most.bottleneck != :tank) == (route.dry + over + propellant > limits.launch.units)
      }
    }
  }

  // A customer is never told that their payload fits while a limit is broken, nor the other way.
  claim (result.capacity is some(most) and most.margin >= 0)
    == (result.loaded is some(loaded) and loaded.tank_margin >= 0 and loaded.launch_margin >= 0)

  Budget { loaded: load(route, terms), capacity: capacity_of(route, terms) }
}

fn load(route: Route, terms: Terms) -> Loaded? {
  flown = try fly(route, terms.payload.units)
  Loaded {
    tank_margin: terms.limits.tank.units - flown.propellant,
    launch_margin: terms.limits.launch.units - flown.launch_mass,
    flight: flown,
  }
}

fn capacity_of(route: Route, terms: Terms) -> Capacity? {
  payload = try largest_payload(route, terms.limits)
  Capacity {
    payload,
    margin: payload - terms.payload.units,
    bottleneck: limit_broken_by(route, terms.limits, payload + 1),
  }
}

fn limit_broken_by(route: Route, limits: Limits, too_heavy: Size) -> Bottleneck {
  flown = fly(route, too_heavy) else return :both
  if flown.propellant <= limits.tank.units { return :launch }
  if flown.launch_mass <= limits.launch.units { :tank } else { :both }
}
