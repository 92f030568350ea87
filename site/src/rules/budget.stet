// The figures that the page reports for a lander.
import ./capacity { is_within, largest_payload, overfills }
import ./flight { Flight, Route, fly, is_flight_of, needed, needed_in }
import ./lander { Terms }
import ./units { Grams, Mass }

// A margin is the limit less what's used, so it's negative when the limit is broken. There's one
// for each tank, in their order.
pub data Loaded { flight: Flight, tank_margins: List<Grams>, launch_margin: Grams }

// Whether a gram more of payload would break each tank's limit, and the launch limit.
pub data Bottleneck { tanks: List<Bool>, launch: Bool }

// `margin` is what's left of the capacity after the booked payload.
pub data Capacity { payload: Size, margin: Grams, bottleneck: Bottleneck }

// `loaded` is the lander with its booked payload, or none if that's off the scale. `capacity` is
// none if it doesn't fit even with no payload.
pub data Budget { loaded: Loaded?, capacity: Capacity? }

pub fn budget_of(route: Route, terms: Terms) -> Budget {
  spec limit = terms.launch_limit
  spec booked = terms.payload.units
  claim every payload: Size {
    is_within(route, limit, payload) == (result.capacity is some(most) and payload <= most.payload)
  }

  claim if result.capacity is some(most) { most.margin == most.payload - booked }
  claim (result.loaded is none) == (needed(route, booked) > flight.most_propellant)
  claim if result.loaded is some(loaded) {
    is_flight_of(loaded.flight, route, booked)
      and loaded.launch_margin == limit.units - route.dry - booked - needed(route, booked)
      and loaded.tank_margins.size == route.tanks.size
      and every at, tank in route.tanks {
        loaded.tank_margins[at] == tank.size.units - needed_in(route, booked, tank)
      }
  }

  // The limits that are named are just those that a gram more of payload would break.
  claim if result.capacity is some(most) {
    every over: Size {
      if over == most.payload + 1 {
        most.bottleneck.launch == (route.dry + over + needed(route, over) > limit.units)
          and most.bottleneck.tanks.size == route.tanks.size
          and every at, tank in route.tanks {
            most.bottleneck.tanks[at] == (needed_in(route, over, tank) > tank.size.units)
          }
      }
    }
  }

  // A customer is never told that their payload fits while a limit is broken, nor the other way.
  claim (result.capacity is some(most) and most.margin >= 0)
    == (result.loaded is some(loaded)
      and loaded.launch_margin >= 0
      and every margin in loaded.tank_margins { margin >= 0 })

  Budget { loaded: load(route, terms), capacity: capacity_of(route, terms) }
}

fn load(route: Route, terms: Terms) -> Loaded? {
  flown = try fly(route, terms.payload.units)
  Loaded {
    tank_margins: route.tanks.map(tank => tank.size.units - flown.load(tank)),
    launch_margin: terms.launch_limit.units - flown.launch_mass,
    flight: flown,
  }
}

fn capacity_of(route: Route, terms: Terms) -> Capacity? {
  payload = try largest_payload(route, terms.launch_limit)
  Capacity {
    payload,
    margin: payload - terms.payload.units,
    bottleneck: limits_broken_by(route, terms.launch_limit, payload + 1),
  }
}

fn limits_broken_by(route: Route, launch_limit: Mass, too_heavy: Size) -> Bottleneck {
  can_launch = fly(route, too_heavy) is some(flown) and flown.launch_mass <= launch_limit.units
  Bottleneck {
    tanks: route.tanks.map(tank => overfills(route, too_heavy, tank)),
    launch: not can_launch,
  }
}
