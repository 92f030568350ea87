// Follows the lander's mass from launch to the end of the mission.
import ./budget { Loaded, budget_of }
import ./departures { mass_released, unusable_released }
import ./flight { Flight }
import ./lander { Lander, is_aboard }
import ./manifest { hardware_aboard, parts_aboard, route_of, unusable_aboard }
import ./parts { Group, Subsystem, subtotals, totals }
import ./tanks { Tank }
import ./units { Grams }

// `unusable` is part of `propellant`.
pub data Aboard { hardware: Grams, payload: Grams, propellant: Grams, unusable: Grams }

pub fn Aboard.total(self) -> Grams { @hardware + @payload + @propellant }

// What's aboard as each phase begins, and then once the last is over. It's inline so that
// claims/ranges.stet can prove, from the flight that it's given, that its sums don't overflow.
pub inline fn timeline_of(lander: Lander, flown: Flight) -> List<Aboard> {
  claim result.size == flown.burns.size + 1
  claim every at, burn in flown.burns {
    result[at].hardware == burn.hardware
      and result[at].payload == burn.payload
      and result[at].propellant == burn.propellant_left + burn.burned
      and result[at].unusable == burn.unusable
  }

  claim result[flown.burns.size].hardware == hardware_aboard(lander, lander.phases.size)

  var timeline = flown.burns.map(burn => Aboard {
    hardware: burn.hardware,
    payload: burn.payload,
    propellant: burn.propellant_left + burn.burned,
    unusable: burn.unusable,
  })

  unusable = unusable_aboard(lander, lander.phases.size)
  timeline.push(Aboard {
    hardware: totals(parts_aboard(lander, lander.phases.size), lander.terms.allowances).predicted,
    payload: if lander.payload_leaves_after is none { lander.terms.payload.units } else { 0 },
    propellant: unusable,
    unusable,
  })

  timeline
}

pub fn Aboard.burned_until(self, next: Aboard) -> Grams {
  (@propellant - @unusable) - (next.propellant - next.unusable)
}

pub fn Aboard.released_until(self, next: Aboard) -> Grams {
  @hardware + @payload + @unusable - next.hardware - next.payload - next.unusable
}

// What's in a tank as the phase at this place begins. One past the last is the mission's end.
pub fn held_in(lander: Lander, flown: Flight, tank: Tank, at: Size) -> Grams {
  require at <= lander.phases.size == flown.burns.size

  claim 0 <= result <= 2 * flight.most_propellant

  unusable = if is_aboard(lander.phases, tank.leaves_after, at) { tank.unusable.units } else { 0 }
  flown.drawn(tank.id, at) + unusable
}

// What's in a phase's own tank after its burn, and before anything is released.
pub fn left_in_tank(lander: Lander, flown: Flight, at: Size) -> Grams {
  require at < lander.phases.size == flown.burns.size

  tank = lander.tanks[lander.tank_place(lander.phases[at].tank_id)]
  held_in(lander, flown, tank, at) - flown.burns[at].burned
}

pub fn subsystems_in_use(lander: Lander) -> List<Subsystem> {
  claim result.all_distinct(each => each)
  claim every part in lander.parts { result.has(part.subsystem) }

  Subsystem.all.filter(each => lander.parts.any(part => part.subsystem == each))
}

// The dry mass of each subsystem that's in use, as the phase at this place begins.
pub fn subsystem_masses(lander: Lander, at: Size) -> List<Grams> {
  require at <= lander.phases.size

  claim result.sum() == hardware_aboard(lander, at)

  // Each mass is on its own subsystem's line.
  spec lines = subsystems_in_use(lander)
  claim result.size == lines.size
  claim every line, subsystem in lines {
    own = parts_aboard(lander, at).filter(part => part.subsystem == subsystem)
    result[line] == own.sum(part => part.predicted(lander.terms.allowances))
  }

  aboard = parts_aboard(lander, at)
  groups = subsystems_in_use(lander).map(each => Group.subsystem(each))
  sums = groups.map(each => subtotals(aboard, each, lander.terms.allowances))
  proof parts.subtotals_add_up(aboard, :subsystem, groups, lander.terms.allowances)
  prove every line, subsystem in lines {
    own = aboard.filter(part => part.subsystem == subsystem)
    sums[line].predicted == own.sum(part => part.predicted(lander.terms.allowances))
  } by {
    prove groups[line] == Group.subsystem(subsystem)
    prove sums[line] == subtotals(aboard, Group.subsystem(subsystem), lander.terms.allowances)
    parts.subsystem_has_its_own(aboard, subsystem, lander.terms.allowances)
  }

  sums.map(sum => sum.predicted)
}

// The timeline, the burns and the releases are each worked out in their own way, and all agree.
pub proof fn every_gram_is_followed(lander: Lander, loaded: Loaded) {
  require route_of(lander) returns _
  require budget_of(route_of(lander), lander.terms).loaded == some(loaded)
  require timeline_of(lander, loaded.flight) returns _

  spec states = timeline_of(lander, loaded.flight)
  claim states.size == lander.phases.size + 1 and states[0].total() == loaded.flight.launch_mass
  claim every at, state in states { state.hardware == hardware_aboard(lander, at) }

  // A phase's total, less what's burned and released, is the next one's.
  claim every at, phase in lander.phases {
    (from, to, burn) = (states[at], states[at + 1], loaded.flight.burns[at])
    released = mass_released(lander, phase.id)
    from.total() == burn.mass_before()
      and from.burned_until(to) == burn.burned
      and to.propellant == burn.propellant_left - unusable_released(lander, phase.id)
      and from.released_until(to) == released
      and from.total() - burn.burned - released == to.total()
  } by {
    only_its_own_leave(lander, at)
  }

  // What's there at the end is just what stays aboard.
  spec kept = lander.parts.filter(part => part.leaves_after is none)
  spec end = states[lander.phases.size]
  claim end.hardware == kept.sum(part => part.predicted(lander.terms.allowances))
  claim end.payload
    == if lander.payload_leaves_after is none { lander.terms.payload.units } else { 0 }
  claim end.propellant
    == lander.tanks.sum(tank => if tank.leaves_after is none { tank.unusable.units } else { 0 })
}

// From one burn to the next, the lander loses what leaves after that phase, and nothing else.
proof fn only_its_own_leave(lander: Lander, at: Size) {
  require at < lander.phases.size

  spec leaving = lander.parts.filter(part => part.leaves_after == some(lander.phases[at].id))
  claim hardware_aboard(lander, at) - hardware_aboard(lander, at + 1)
    == leaving.sum(part => part.predicted(lander.terms.allowances))

  claim unusable_aboard(lander, at) - unusable_aboard(lander, at + 1)
    == unusable_released(lander, lander.phases[at].id)

  spec (phases, release) = (lander.phases, lander.payload_leaves_after)
  claim (is_aboard(phases, release, at) and not is_aboard(phases, release, at + 1))
    == (release == some(phases[at].id))
  claim if is_aboard(phases, release, at + 1) { is_aboard(phases, release, at) }
}
