// Works out what's aboard for each of a lander's burns.
import ./flight { Leg, Route, burned_from }
import ./lander { Lander, Phase, is_aboard }
import ./parts { Part, totals }
import ./rocket
import ./units { Grams }

// The parts that are aboard for the phase at this place. One past the last is the mission's end.
pub fn parts_aboard(lander: Lander, at: Size) -> List<Part> {
  lander.parts.filter(part => is_aboard(lander.phases, part.leaves_after, at))
}

pub spec fn hardware_aboard(lander: Lander, at: Size) -> Grams {
  if at > lander.phases.size { return 0 }
  aboard = lander.parts.filter(part => is_aboard(lander.phases, part.leaves_after, at))
  aboard.sum(part => part.predicted(lander.terms.allowances))
}

// The unusable propellant in the tanks that are aboard for the phase at this place.
pub fn unusable_aboard(lander: Lander, at: Size) -> Grams {
  require at <= lander.phases.size

  lander.tanks.sum(tank => if is_aboard(lander.phases, tank.leaves_after, at) {
    tank.unusable.units
  } else {
    0
  })
}

spec fn is_leg_at(leg: Leg, lander: Lander, at: Size) -> Bool {
  if at >= lander.phases.size { return false }
  phase = lander.phases[at]
  leg.hardware == hardware_aboard(lander, at)
    and leg.has_payload == is_aboard(lander.phases, lander.payload_leaves_after, at)
    and leg.tank_id == phase.tank_id
    and leg.unusable == unusable_aboard(lander, at)
    and leg.ratio == rocket.mass_ratio(phase.delta_v, phase.isp, lander.terms.reserve)
}

fn leg_at(lander: Lander, at: Size) -> Leg {
  claim is_leg_at(result, lander, at)

  phase = lander.phases[at]
  Leg {
    ratio: rocket.mass_ratio(phase.delta_v, phase.isp, lander.terms.reserve),
    hardware: totals(parts_aboard(lander, at), lander.terms.allowances).predicted,
    has_payload: is_aboard(lander.phases, lander.payload_leaves_after, at),
    tank_id: phase.tank_id,
    unusable: unusable_aboard(lander, at),
  }
}

pub fn route_of(lander: Lander) -> Route {
  claim result.dry == lander.parts.sum(part => part.predicted(lander.terms.allowances))
  claim result.unusable == lander.tanks.sum(tank => tank.unusable.units)
  claim result.tanks == lander.tanks
  claim result.legs.size == lander.phases.size
  claim every at, leg in result.legs { is_leg_at(leg, lander, at) }

  Route {
    dry: totals(lander.parts, lander.terms.allowances).predicted,
    unusable: unusable_aboard(lander, 0),
    tanks: lander.tanks,
    legs: List.filled_by(lander.phases.size, at => leg_at(lander, at)),
  }
}

// Once a part has left, the later burns need just the propellant that they would if the lander had
// never had it.
pub proof fn released_parts_weigh_nothing(
  full: Lander,
  bare: Lander,
  part: Size,
  release: Size,
  later: Size,
  payload: Size,
) {
  require part < full.parts.size and release < later <= full.phases.size
  require full.parts[part].leaves_after == some(full.phases[release].id)
  require bare.parts == full.parts.without(part)
  require bare.phases == full.phases and bare.tanks == full.tanks and bare.terms == full.terms
  require bare.payload_leaves_after == full.payload_leaves_after
  require route_of(full) returns _ and route_of(bare) returns _

  claim burned_from(route_of(full), payload, later) == burned_from(route_of(bare), payload, later)

  // The part isn't aboard for any later leg, so those are the same in both routes.
  prove every at in later..full.phases.size { route_of(full).legs[at] == route_of(bare).legs[at] }

  flight.earlier_legs_are_ignored(route_of(full), route_of(bare), payload, later)
}
