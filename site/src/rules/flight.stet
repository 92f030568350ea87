// Works backward from the last burn to the first, to find the propellant that a route needs.
import ./rocket { Ratio, billion }
import ./units { Grams }

// This is a million tonnes. A route that needs more is reported as off the scale.
pub const most_propellant: Grams = 1_000_000_000_000

// One burn, and what's aboard for it apart from propellant.
pub data Leg { ratio: Ratio, hardware: Size, has_payload: Bool }

// `dry` is all the hardware at launch, and `residual` is the propellant that can never be burned.
pub data Route { dry: Size, residual: Size, legs: List<Leg> }

// What's aboard for one leg. `left` is the propellant in the tanks once `burned` has gone.
pub data Burn { hardware: Grams, payload: Grams, burned: Grams, left: Grams }

pub fn Burn.mass_after(self) -> Grams { @hardware + @payload + @left }
pub fn Burn.mass_before(self) -> Grams { @mass_after() + @burned }

pub data Flight { burns: List<Burn>, propellant: Grams, launch_mass: Grams }

// The propellant that has to be aboard as the leg at `from` begins.
pub spec fn needed(route: Route, payload: Size, from: Size) -> Grams {
  decreases route.legs.size - from
  claim result >= route.residual

  if from >= route.legs.size { return route.residual }
  leg = route.legs[from]
  later = needed(route, payload, from + 1)
  carried = if leg.has_payload { payload } else { 0 }
  later + rocket.exact_burn(leg.hardware + carried + later, leg.ratio)
}

pub spec fn is_burn_at(burn: Burn, route: Route, payload: Size, at: Size) -> Bool {
  at < route.legs.size
    and burn.hardware == route.legs[at].hardware
    and burn.payload == (if route.legs[at].has_payload { payload } else { 0 })
    and burn.left == needed(route, payload, at + 1)
    and burn.left + burn.burned == needed(route, payload, at)
}

spec fn just_reaches(burn: Burn, ratio: Ratio) -> Bool {
  after = burn.hardware + burn.payload + burn.left
  (after + burn.burned - 1) * billion < after * ratio <= (after + burn.burned) * billion
}

// Returns none if the propellant is off the scale.
pub fn fly(route: Route, payload: Size) -> Flight? {
  claim (result is none) == (needed(route, payload, 0) > most_propellant)
  claim if result is some(flight) {
    flight.propellant == needed(route, payload, 0)
      and flight.launch_mass == route.dry + payload + flight.propellant
      and flight.burns.size == route.legs.size
      and every at, burn in flight.burns { is_burn_at(burn, route, payload, at) }
  }

  // The tanks never run dry, and every gram that's loaded is either burned or residual.
  claim if result is some(flight) {
    (every burn in flight.burns { burn.burned >= 0 and burn.left >= route.residual })
      and flight.propellant == flight.burns.sum(burn => burn.burned) + route.residual
  }

  // Going by the masses that are reported, each burn reaches its ratio, and a gram less wouldn't.
  claim if result is some(flight) {
    every at, burn in flight.burns { just_reaches(burn, route.legs[at].ratio) }
  }

  var burns = List<Burn>(), left: Grams = route.residual
  for at, leg in reverse route.legs {
    invariant left == needed(route, payload, at) == burns.sum(burn => burn.burned) + route.residual
    invariant every i, burn in burns { is_burn_at(burn, route, payload, at + i) }

    carried = if leg.has_payload { payload } else { 0 }
    burned = rocket.burn(leg.hardware + carried + left, leg.ratio)
    proof most_is_needed_at_launch(route, payload, at)
    if left + burned > most_propellant { return none }
    burns.insert(0, Burn { hardware: leg.hardware, payload: carried, burned: Int(burned), left })
    left += Int(burned)
  }

  if left > most_propellant { return none }
  Flight { burns, propellant: left, launch_mass: route.dry + payload + left }
}

proof fn most_is_needed_at_launch(route: Route, payload: Size, at: Size) {
  claim needed(route, payload, at) <= needed(route, payload, 0)

  if at > 0 { most_is_needed_at_launch(route, payload, at - 1) }
}

// More payload never takes less propellant.
pub proof fn more_needs_more(route: Route, less: Size, more: Size, from: Size) {
  require less <= more
  decreases route.legs.size - from

  claim needed(route, less, from) <= needed(route, more, from)

  if from < route.legs.size { more_needs_more(route, less, more, from + 1) }
}

// What was aboard for earlier legs has no bearing on the propellant for later ones.
pub proof fn earlier_legs_are_ignored(a: Route, b: Route, payload: Size, from: Size) {
  require a.residual == b.residual and a.legs.size == b.legs.size
  require every at in from..a.legs.size { a.legs[at] == b.legs[at] }
  decreases a.legs.size - from

  claim needed(a, payload, from) == needed(b, payload, from)

  if from < a.legs.size { earlier_legs_are_ignored(a, b, payload, from + 1) }
}
