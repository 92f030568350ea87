// Finds the largest payload that a route can carry.
import ./flight { Route, burned_from, drawn_from, fly, needed, needed_in }
import ./rocket
import ./tanks { Tank }
import ./units { Grams, Mass }

pub spec fn is_within(route: Route, launch_limit: Mass, payload: Size) -> Bool {
  route.dry + payload + needed(route, payload) <= launch_limit.units
    and every tank in route.tanks { needed_in(route, payload, tank) <= tank.size.units }
}

pub fn fits(route: Route, launch_limit: Mass, payload: Size) -> Bool {
  claim result == is_within(route, launch_limit, payload)

  flown = fly(route, payload) else return false
  flown.launch_mass <= launch_limit.units
    and route.tanks.all(tank => flown.load(tank) <= tank.size.units)
}

// At this mass, even the gentlest burn takes more than the largest tank holds.
const beyond_any_tank: Grams = 2_000_000_000_000_000_000

// This has an answer even for a flight that's off the scale, in which a tank may still have room.
pub fn overfills(route: Route, payload: Size, tank: Tank) -> Bool {
  claim result == (needed_in(route, payload, tank) > tank.size.units)

  too_much = tank.size.units + 1
  var later: Grams = 0, load: Grams = min(tank.unusable.units, too_much)
  for at, leg in reverse route.legs {
    invariant later == min(burned_from(route, payload, at), beyond_any_tank)
    invariant load == min(drawn_from(route, payload, tank.id, at) + tank.unusable.units, too_much)

    carried = if leg.has_payload { payload } else { 0 }
    burned = rocket.burn(leg.hardware + carried + leg.unusable + later, leg.ratio)
    if leg.tank_id == tank.id { load = Int(min(load + burned, too_much)) }
    later = Int(min(later + burned, beyond_any_tank))
  }

  load == too_much
}

// Returns none if the lander doesn't fit even with no payload.
pub fn largest_payload(route: Route, launch_limit: Mass) -> Size? {
  // Every payload up to the answer respects every tank and the launch limit, and no heavier one
  // does.
  claim every payload: Size {
    is_within(route, launch_limit, payload) == (result is some(most) and payload <= most)
  }

  if not fits(route, launch_limit, 0) {
    proof is_a_threshold(route, launch_limit, 0)
    return none
  }

  var fitting: Size = 0, too_heavy: Size = launch_limit.units + 1
  while too_heavy - fitting > 1 {
    invariant is_within(route, launch_limit, fitting)
      and not is_within(route, launch_limit, too_heavy)

    middle = (fitting + too_heavy) / 2
    if fits(route, launch_limit, middle) { fitting = middle } else { too_heavy = middle }
  }

  proof is_a_threshold(route, launch_limit, fitting)
  proof is_a_threshold(route, launch_limit, too_heavy)
  fitting
}

// If a payload fits then so do all lighter ones, and if it doesn't then no heavier one does.
proof fn is_a_threshold(route: Route, launch_limit: Mass, payload: Size) {
  spec does_fit = is_within(route, launch_limit, payload)
  claim every other: Size {
    if does_fit and other <= payload { is_within(route, launch_limit, other) }
  } by {
    flight.more_needs_more(route, other, payload, 0)
  }

  claim every other: Size {
    if not does_fit and other >= payload { not is_within(route, launch_limit, other) }
  } by {
    flight.more_needs_more(route, payload, other, 0)
  }
}
