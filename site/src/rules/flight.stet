// Works backward from the last burn to the first, to find the propellant that a route needs.
import ./rocket { Ratio, billion }
import ./tanks { Tank }
import ./units { Grams }

// This is a million tonnes. A route that needs more is reported as off the scale.
pub const most_propellant: Grams = 1_000_000_000_000

// One burn, the tank that it draws on, and what's aboard for it that will never be burned.
pub data Leg { ratio: Ratio, hardware: Size, has_payload: Bool, tank_id: Int, unusable: Size }

// `dry` is all the hardware at launch, and `unusable` is all the tanks' unusable propellant.
pub data Route { dry: Size, unusable: Size, tanks: List<Tank>, legs: List<Leg> }

// What's aboard for one leg. `propellant_left` is what's in all the tanks once `burned` has gone,
// and `unusable` is part of that.
pub data Burn {
  hardware: Grams,
  payload: Grams,
  tank_id: Int,
  burned: Grams,
  propellant_left: Grams,
  unusable: Size,
}

pub fn Burn.mass_after(self) -> Grams { @hardware + @payload + @propellant_left }
pub fn Burn.mass_before(self) -> Grams { @mass_after() + @burned }

pub type Flight {
  pub readonly burns: List<Burn>,
  pub readonly propellant: Grams,
  pub readonly launch_mass: Grams,
}
  claim every burn in @burns {
    burn.burned >= 0 and 0 <= burn.propellant_left <= most_propellant + burn.unusable
  }
  claim @burns.sum(burn => burn.burned) <= most_propellant

pub spec fn taken_from(tank_id: Int, burns: [Burn]) -> Grams {
  burns.sum(burn => if burn.tank_id == tank_id { burn.burned } else { 0 })
}

// What the burns from this place on take out of one tank.
pub fn Flight.drawn(self, tank_id: Int, from: Size) -> Grams {
  require from <= @burns.size

  claim result == taken_from(tank_id, @burns[from..]) and 0 <= result <= most_propellant
  claim never panics

  var taken = 0
  for at in from..@burns.size {
    invariant 0 <= taken <= @burns[..at].sum(burn => burn.burned)

    if @burns[at].tank_id == tank_id { taken += @burns[at].burned }
  }

  taken
}

pub fn Flight.load(self, tank: Tank) -> Grams { @drawn(tank.id, 0) + tank.unusable.units }

// The propellant that the legs from this place on will burn. No burn draws on a tank that has left,
// so all of it is aboard as the first of them begins.
pub spec fn burned_from(route: Route, payload: Size, from: Size) -> Grams {
  decreases route.legs.size - from
  claim result >= 0

  if from >= route.legs.size { return 0 }
  leg = route.legs[from]
  later = burned_from(route, payload, from + 1)
  carried = if leg.has_payload { payload } else { 0 }
  later + rocket.exact_burn(leg.hardware + carried + leg.unusable + later, leg.ratio)
}

// The part of that which comes out of one tank.
pub spec fn drawn_from(route: Route, payload: Size, tank_id: Int, from: Size) -> Grams {
  decreases route.legs.size - from
  claim 0 <= result <= burned_from(route, payload, from)

  if from >= route.legs.size { return 0 }
  later = drawn_from(route, payload, tank_id, from + 1)
  if route.legs[from].tank_id != tank_id { return later }
  later + burned_from(route, payload, from) - burned_from(route, payload, from + 1)
}

// The propellant that has to be aboard at launch.
pub spec fn needed(route: Route, payload: Size) -> Grams {
  claim result >= route.unusable

  burned_from(route, payload, 0) + route.unusable
}

// A tank's load is what its phases burn, plus its unusable propellant.
pub spec fn needed_in(route: Route, payload: Size, tank: Tank) -> Grams {
  drawn_from(route, payload, tank.id, 0) + tank.unusable.units
}

pub spec fn is_burn_at(burn: Burn, route: Route, payload: Size, at: Size) -> Bool {
  at < route.legs.size
    and burn.hardware == route.legs[at].hardware
    and burn.payload == (if route.legs[at].has_payload { payload } else { 0 })
    and burn.tank_id == route.legs[at].tank_id
    and burn.unusable == route.legs[at].unusable
    and burn.propellant_left == burned_from(route, payload, at + 1) + burn.unusable
    and burn.propellant_left + burn.burned == burned_from(route, payload, at) + burn.unusable
}

pub spec fn is_flight_of(flown: Flight, route: Route, payload: Size) -> Bool {
  flown.propellant == needed(route, payload)
    and flown.launch_mass == route.dry + payload + flown.propellant
    and flown.burns.size == route.legs.size
    and every at, burn in flown.burns { is_burn_at(burn, route, payload, at) }
}

spec fn just_reaches(burn: Burn, ratio: Ratio) -> Bool {
  after = burn.hardware + burn.payload + burn.propellant_left
  (after + burn.burned - 1) * billion < after * ratio <= (after + burn.burned) * billion
}

// Returns none if the propellant is off the scale.
pub fn fly(route: Route, payload: Size) -> Flight? {
  claim (result is none) == (needed(route, payload) > most_propellant)
  claim if result is some(flight) { is_flight_of(flight, route, payload) }

  // The tanks never run dry, and every gram that's loaded is either burned or unusable.
  claim if result is some(flight) {
    (every burn in flight.burns { burn.burned >= 0 and burn.propellant_left >= burn.unusable })
      and flight.propellant == flight.burns.sum(burn => burn.burned) + route.unusable
  }

  // Each tank is loaded with what it needs.
  claim if result is some(flight) {
    every tank in route.tanks { flight.load(tank) == needed_in(route, payload, tank) }
  } by {
    if result is some(flight) { burns_are_drawn(flight, route, payload, 0) }
  }

  // Going by the masses that are reported, each burn reaches its ratio, and a gram less wouldn't.
  claim if result is some(flight) {
    every at, burn in flight.burns { just_reaches(burn, route.legs[at].ratio) }
  }

  var burns = List<Burn>(), later: Grams = 0
  for at, leg in reverse route.legs {
    invariant later == burned_from(route, payload, at) == burns.sum(burn => burn.burned)
    invariant every i, burn in burns { is_burn_at(burn, route, payload, at + i) }

    carried = if leg.has_payload { payload } else { 0 }
    propellant_left = later + leg.unusable
    burned = rocket.burn(leg.hardware + carried + propellant_left, leg.ratio)
    if later + burned > most_propellant { return none }
    burns.insert(0, Burn {
      hardware: leg.hardware,
      payload: carried,
      tank_id: leg.tank_id,
      burned: Int(burned),
      propellant_left,
      unusable: leg.unusable,
    })

    later += Int(burned)
  }

  propellant = later + route.unusable
  if propellant > most_propellant { return none }
  Flight { burns, propellant, launch_mass: route.dry + payload + propellant }
}

// A flight's own burns add up to what each tank has to give.
pub proof fn burns_are_drawn(flown: Flight, route: Route, payload: Size, from: Size) {
  require is_flight_of(flown, route, payload) and from <= route.legs.size
  decreases route.legs.size - from

  claim every tank in route.tanks {
    taken_from(tank.id, flown.burns[from..]) == drawn_from(route, payload, tank.id, from)
  }

  if from < route.legs.size { burns_are_drawn(flown, route, payload, from + 1) }
}

// More payload never takes less propellant, in all or from any one tank.
pub proof fn more_needs_more(route: Route, less: Size, more: Size, from: Size) {
  require less <= more
  decreases route.legs.size - from

  claim burned_from(route, less, from) <= burned_from(route, more, from)
  claim every tank in route.tanks {
    drawn_from(route, less, tank.id, from) <= drawn_from(route, more, tank.id, from)
  }

  if from < route.legs.size { more_needs_more(route, less, more, from + 1) }
}

// What was aboard for earlier legs has no bearing on the propellant for later ones.
pub proof fn earlier_legs_are_ignored(a: Route, b: Route, payload: Size, from: Size) {
  require a.legs.size == b.legs.size
  require every at in from..a.legs.size { a.legs[at] == b.legs[at] }
  decreases a.legs.size - from

  claim burned_from(a, payload, from) == burned_from(b, payload, from)

  if from < a.legs.size { earlier_legs_are_ignored(a, b, payload, from + 1) }
}
