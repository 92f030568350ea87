// Claims that follow each tank's propellant through the mission. The page never calls these.
import ../budget { Loaded, budget_of }
import ../flight { Route, burned_from, drawn_from, is_flight_of, needed, needed_in }
import ../lander { Lander, is_aboard }
import ../manifest { route_of, unusable_aboard }
import ../rocket
import ../tanks { Tank }
import ../timeline { held_in, left_in_tank, timeline_of }
import ../units { Grams }

// What a tank has to hold as the phase at this place begins.
spec fn held(lander: Lander, route: Route, payload: Size, tank: Tank, at: Size) -> Grams {
  if at > lander.phases.size { return 0 }
  unusable = if is_aboard(lander.phases, tank.leaves_after, at) { tank.unusable.units } else { 0 }
  drawn_from(route, payload, tank.id, at) + unusable
}

// No burn draws on a tank that has left, and every gram that's loaded in a tank is burned from that
// tank or is its unusable propellant.
pub proof fn each_tank_is_followed(lander: Lander, loaded: Loaded, place: Size, at: Size) {
  require route_of(lander) returns _
  require budget_of(route_of(lander), lander.terms).loaded == some(loaded)
  require place < lander.tanks.size and at <= lander.phases.size

  spec (tank, flown) = (lander.tanks[place], loaded.flight)
  spec before = held_in(lander, flown, tank, at)
  claim if at == 0 {
    before == flown.load(tank) == tank.size.units - loaded.tank_margins[place]
  }

  claim if not is_aboard(lander.phases, tank.leaves_after, at) { before == 0 }
  claim if at == lander.phases.size {
    before == if tank.leaves_after is none { tank.unusable.units } else { 0 }
  }

  // A tank never runs dry, and loses only its own phases' burns until it leaves.
  claim if at < lander.phases.size {
    phase = lander.phases[at]
    left = before - (if phase.tank_id == tank.id { flown.burns[at].burned } else { 0 })
    after = held_in(lander, flown, tank, at + 1)
    0 <= left <= before
      and (if phase.tank_id == tank.id { left_in_tank(lander, flown, at) == left })
      and if tank.leaves_after == some(phase.id) {
        left == tank.unusable.units and after == 0
      } else {
        after == left
      }
  }

  spec (route, payload) = (route_of(lander), lander.terms.payload.units)
  flight.burns_are_drawn(flown, route, payload, at)
  prove before == held(lander, route, payload, tank, at)

  // The lander's own rule is what keeps a burn from a tank that has left.
  nothing_is_drawn_once_gone(lander, payload, place, at)
  if at < lander.phases.size {
    flight.burns_are_drawn(flown, route, payload, at + 1)
    nothing_is_drawn_once_gone(lander, payload, place, at + 1)
  }
}

proof fn nothing_is_drawn_once_gone(lander: Lander, payload: Size, place: Size, from: Size) {
  require route_of(lander) returns _
  require place < lander.tanks.size and from <= lander.phases.size
  decreases lander.phases.size - from

  spec tank = lander.tanks[place]
  claim if not is_aboard(lander.phases, tank.leaves_after, from) {
    drawn_from(route_of(lander), payload, tank.id, from) == 0
  }

  if from < lander.phases.size { nothing_is_drawn_once_gone(lander, payload, place, from + 1) }
}

// In every column of Mass by phase, the tanks' lines sum to Propellant.
pub proof fn tanks_add_up(lander: Lander, loaded: Loaded, at: Size) {
  require route_of(lander) returns _
  require budget_of(route_of(lander), lander.terms).loaded == some(loaded)
  require timeline_of(lander, loaded.flight) returns _
  require at <= lander.phases.size

  claim lander.tanks.sum(tank => held_in(lander, loaded.flight, tank, at))
    == timeline_of(lander, loaded.flight)[at].propellant

  spec (route, payload) = (route_of(lander), lander.terms.payload.units)
  flight.burns_are_drawn(loaded.flight, route, payload, at)
  draws_add_up(lander, payload, at)
  prove every tank in lander.tanks {
    held_in(lander, loaded.flight, tank, at) == held(lander, route, payload, tank, at)
  }

  prove lander.tanks.sum(tank => held(lander, route, payload, tank, at))
    == burned_from(route, payload, at) + unusable_aboard(lander, at)
  prove timeline_of(lander, loaded.flight)[at].propellant
    == burned_from(route, payload, at) + unusable_aboard(lander, at)
  sum_same(
    lander.tanks,
    tank => held_in(lander, loaded.flight, tank, at),
    tank => held(lander, route, payload, tank, at),
  )
}

// Each burn comes out of just one tank.
proof fn draws_add_up(lander: Lander, payload: Size, from: Size) {
  require route_of(lander) returns _ and from <= lander.phases.size
  decreases lander.phases.size - from

  spec route = route_of(lander)
  claim lander.tanks.sum(tank => drawn_from(route, payload, tank.id, from))
    == burned_from(route, payload, from)

  if from < lander.phases.size {
    draws_add_up(lander, payload, from + 1)
    sum_differs_at(
      lander.tanks,
      lander.tank_place(lander.phases[from].tank_id),
      tank => drawn_from(route, payload, tank.id, from),
      tank => drawn_from(route, payload, tank.id, from + 1),
    )
  }
}

// The propellant that's aboard as a leg begins, as it was worked out before there were tanks.
spec fn pooled(route: Route, payload: Size, from: Size) -> Grams {
  decreases route.legs.size - from

  if from >= route.legs.size { return route.unusable }
  leg = route.legs[from]
  later = pooled(route, payload, from + 1)
  carried = if leg.has_payload { payload } else { 0 }
  later + rocket.exact_burn(leg.hardware + carried + later, leg.ratio)
}

// With one tank that stays aboard, that tank holds just what the pool did, for any payload.
pub proof fn one_tank_is_a_pool(lander: Lander, payload: Size, at: Size) {
  require lander.tanks.size == 1 and lander.tanks[0].leaves_after is none
  require route_of(lander) returns _ and at <= lander.phases.size
  decreases lander.phases.size - at

  spec (route, tank) = (route_of(lander), lander.tanks[0])
  claim held(lander, route, payload, tank, at) == pooled(route, payload, at)
  claim burned_from(route, payload, at) + tank.unusable.units == pooled(route, payload, at)
  claim if at == 0 {
    needed(route, payload) == needed_in(route, payload, tank) == pooled(route, payload, 0)
  }

  if at < lander.phases.size { one_tank_is_a_pool(lander, payload, at + 1) }
}
