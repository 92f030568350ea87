// All that an engineer has typed about one lander, and the ways in which that can be changed.
import json { Json }
import ./growth { Allowances, Maturity }
import ./lander_v1 { LanderV1 }
import ./parts { Part }
import ./rocket { DeltaV, Isp, Reserve }
import ./tanks { Tank, main_tank }
import ./units { Mass, Name, Percent, Tenths }

// The page draws a column for each phase, and flies the mission many times over for each.
pub const most_phases = 30

// Every edit saves the whole lander and works its budget out again, which has to stay quick.
pub const most_parts = 2000

pub const most_tanks = 8

// A phase is one burn from one tank, and then the release of whatever leaves after it.
pub data Phase { key id: Int, name: Name, delta_v: DeltaV = 0, isp: Isp = 310, tank_id: Int = 0 }
pub Phase is Json

// `payload` is what customers have booked, which the margins are measured with.
pub data Terms {
  launch_limit: Mass = 1500,
  payload: Mass = 0,
  reserve: Reserve = 0,
  allowances: Allowances = Allowances {},
}

pub type Lander {
  pub name: Name,
  pub terms: Terms,
  pub readonly parts: List<Part>,
  pub readonly phases: List<Phase>,
  pub readonly tanks: List<Tank>,
  pub readonly payload_leaves_after: Int? = none,
  next_id: Size,
}
  claim @phases.size <= most_phases and @parts.size <= most_parts
  claim 1 <= @tanks.size <= most_tanks
  // Nothing leaves after a phase that isn't there.
  // allow(slow-guard): The first claims limit the sizes.
  claim every part in @parts { is_known(@phases, part.leaves_after) }
  claim is_known(@phases, @payload_leaves_after)
  // allow(slow-guard): The first claims limit the sizes.
  claim every tank in @tanks { is_known(@phases, tank.leaves_after) }
  // No two parts, no two phases and no two tanks have the same id.
  // allow(slow-guard): The first claims limit the sizes.
  claim every at, part in @parts {
    part.id < @next_id and every earlier in 0..at { @parts[earlier].id != part.id }
  }
  // allow(slow-guard): The first claims limit the sizes.
  claim every at, phase in @phases {
    phase.id < @next_id and every earlier in 0..at { @phases[earlier].id != phase.id }
  }
  // allow(slow-guard): The first claims limit the sizes.
  claim every at, tank in @tanks {
    tank.id < @next_id and every earlier in 0..at { @tanks[earlier].id != tank.id }
  }
  // allow(slow-guard): The first claims limit the sizes.
  claim every phase in @phases { has_tank(@tanks, phase.tank_id) }
  claim draws_in_time(@phases, @tanks)

pub Lander is Json {
  is_saved = true
  version = 2
  fn upgrade(take old: LanderV1) -> Lander { with_main_tank(old) }
}

fn with_main_tank(older: LanderV1) -> Lander {
  // Any lander that could be read before can still be.
  claim never panics

  tank = main_tank(older.terms.limits.tank, unusable: older.terms.residual)
  Lander {
    name: older.name,
    terms: Terms {
      launch_limit: older.terms.limits.launch,
      payload: older.terms.payload,
      reserve: older.terms.reserve,
      allowances: older.terms.allowances,
    },
    parts: older.parts,
    phases: older.phases.map(phase => Phase {
      id: phase.id,
      name: phase.name,
      delta_v: phase.delta_v,
      isp: phase.isp,
      tank_id: tank.id,
    }),
    tanks: [tank],
    payload_leaves_after: older.payload_leaves_after,
    next_id: max(older.next_id, tank.id + 1),
  }
}

pub type Refusal =
  | no_such_phase
  | no_such_tank
  | needs_a_tank
  | phase_has_releases(phase_id: Int)
  | tank_has_left(phase_id: Int, tank_id: Int)
  | tank_is_in_use(tank_id: Int)
  | only_tank
  | too_many_parts
  | too_many_phases
  | too_many_tanks
  | allowances_out_of_order

fn is_known(phases: [Phase], leaves_after: Int?) -> Bool {
  claim result == (leaves_after is none or any phase in phases { leaves_after == some(phase.id) })

  id = leaves_after else return true
  phases.any(phase => phase.id == id)
}

fn has_tank(tanks: [Tank], id: Int) -> Bool {
  claim result == any tank in tanks { tank.id == id }

  tanks.any(tank => tank.id == id)
}

// A thing is aboard for the burn of the phase that it leaves after, and for none that's later.
pub fn is_aboard(phases: [Phase], leaves_after: Int?, at: Size) -> Bool {
  require at <= phases.size

  claim result == every earlier in 0..at { leaves_after != some(phases[earlier].id) }

  not phases[..at].any(phase => leaves_after == some(phase.id))
}

// Whether the phase at this place has a Δv, and draws on a tank that has left by then.
pub fn is_stranded(phases: [Phase], tanks: [Tank], at: Size) -> Bool {
  require at < phases.size

  phases[at].delta_v > 0
    and tanks.any(
      tank => tank.id == phases[at].tank_id and not is_aboard(phases, tank.leaves_after, at)
    )
}

pub fn first_stranded(phases: [Phase], tanks: [Tank]) -> Size? {
  claim every at in 0..(result else phases.size) { not is_stranded(phases, tanks, at) }
  claim if result is some(at) { at < phases.size and is_stranded(phases, tanks, at) }

  for at in 0..phases.size {
    if is_stranded(phases, tanks, at) { return at }
  }

  none
}

fn draws_in_time(phases: [Phase], tanks: [Tank]) -> Bool {
  claim result == every at, phase in phases {
    every tank in tanks {
      if phase.delta_v > 0 and phase.tank_id == tank.id { is_aboard(phases, tank.leaves_after, at) }
    }
  }

  first_stranded(phases, tanks) is none
}

fn check_draws(phases: [Phase], tanks: [Tank]) {
  claim succeeds == draws_in_time(phases, tanks)

  at = first_stranded(phases, tanks) else return
  fail Refusal.tank_has_left(phases[at].id, phases[at].tank_id)
}

pub fn Lander.new(take name: Name, terms: Terms = Terms {}) -> Lander {
  Lander { name, terms, parts: [], phases: [], tanks: [main_tank(1000)], next_id: 1 }
}

pub fn Lander.replace_with(edit self, other: Lander) {
  // Ticks and open cells go by id, and mustn't pass from the old lander to the new.
  claim every part in @parts {
    every former in old @parts { part.id != former.id }
  }

  claim every phase in @phases {
    every former in old @phases { phase.id != former.id }
  }

  claim every tank in @tanks {
    every former in old @tanks { tank.id != former.id }
  }

  claim is_alike(self, other)

  self = other.numbered_from(@next_id)
}

// The same lander with new ids, which run through the phases, the tanks and then the parts.
fn Lander.numbered_from(self, first_id: Size) -> Lander {
  first_tank_id = first_id + @phases.size
  first_part_id = first_tank_id + @tanks.size
  Lander {
    ..self,
    phases: List.filled_by(@phases.size, at => Phase {
      ..@phases[at],
      id: first_id + at,
      tank_id: first_tank_id + @tank_place(@phases[at].tank_id),
    }),
    tanks: List.filled_by(@tanks.size, at => Tank {
      ..@tanks[at],
      id: first_tank_id + at,
      leaves_after: @new_phase_id(@tanks[at].leaves_after, first_id),
    }),
    parts: List.filled_by(@parts.size, at => Part {
      ..@parts[at],
      id: first_part_id + at,
      leaves_after: @new_phase_id(@parts[at].leaves_after, first_id),
    }),
    payload_leaves_after: @new_phase_id(@payload_leaves_after, first_id),
    next_id: first_part_id + @parts.size,
  }
}

fn Lander.new_phase_id(self, phase_id: Int?, first_id: Size) -> Int? {
  place = @place_of(try phase_id) else panic("a lander only refers to phases that it has")
  first_id + place
}

pub fn Lander.equals_but_for_ids(self, other: Lander) -> Bool {
  @numbered_from(1) == other.numbered_from(1)
}

// They differ at most in their ids. Each thing leaves at the same place in the mission, and each
// phase draws on the same one of the tanks.
spec fn is_alike(a: Lander, b: Lander) -> Bool {
  a.name == b.name
    and a.terms == b.terms
    and a.parts.size == b.parts.size
    and a.phases.size == b.phases.size
    and a.tanks.size == b.tanks.size
    and (every at, tank in a.tanks {
      tank == Tank { ..b.tanks[at], id: tank.id, leaves_after: tank.leaves_after }
    })
    and (every at, part in a.parts {
      part == Part { ..b.parts[at], id: part.id, leaves_after: part.leaves_after }
    })
    and every place, phase in a.phases {
      (in_a, in_b) = (some(phase.id), some(b.phases[place].id))
      phase == Phase { ..b.phases[place], id: phase.id, tank_id: phase.tank_id }
        and (a.payload_leaves_after == in_a) == (b.payload_leaves_after == in_b)
        and (every at, tank in a.tanks {
          (tank.leaves_after == in_a) == (b.tanks[at].leaves_after == in_b)
            and (phase.tank_id == tank.id) == (b.phases[place].tank_id == b.tanks[at].id)
        })
        and every at, part in a.parts {
          (part.leaves_after == in_a) == (b.parts[at].leaves_after == in_b)
        }
    }
}

pub fn Lander.set_allowance(edit self, maturity: Maturity, percent: Percent) {
  spec wanted = (old @terms.allowances).changed(maturity, percent)
  claim fails == (wanted is none)
  claim @terms == Terms { ..old @terms, allowances: wanted else old @terms.allowances }
  claim identical(self, Lander { ..old self, terms: @terms })

  @terms.allowances =
    @terms.allowances.changed(maturity, percent) else fail Refusal.allowances_out_of_order
}

pub fn Lander.release_payload_after(edit self, phase_id: Int?) {
  claim succeeds == is_known(old @phases, phase_id)
  claim if fails { identical(self, old self) }
  claim if succeeds {
    identical(self, Lander { ..old self, payload_leaves_after: phase_id })
  }

  if not is_known(@phases, phase_id) { fail Refusal.no_such_phase }
  @payload_leaves_after = phase_id
}

// Gives the part a new id, and returns that.
pub fn Lander.add_part(edit self, take part: Part) -> ignorable Int {
  claim succeeds == (is_known(old @phases, old part.leaves_after) and old @parts.size < most_parts)
  claim if fails { identical(self, old self) }
  claim if succeeds { @parts == old @parts + [Part { ..old part, id: result }] }
  claim identical(self, Lander { ..old self, parts: @parts, next_id: @next_id })

  if not is_known(@phases, part.leaves_after) { fail Refusal.no_such_phase }
  if @parts.size >= most_parts { fail Refusal.too_many_parts }
  @parts.push(Part { ..part, id: @next_id })
  @next_id += 1
  @next_id - 1
}

// Replaces the part that has the same id, if it's still there.
pub fn Lander.replace_part(edit self, take part: Part) {
  claim succeeds == is_known(old @phases, old part.leaves_after)
  claim if fails { identical(self, old self) }
  claim if succeeds {
    @parts == (old @parts).map(each => if each.id == old part.id { old part } else { each })
  }

  claim identical(self, Lander { ..old self, parts: @parts })

  if not is_known(@phases, part.leaves_after) { fail Refusal.no_such_phase }
  at = @parts.find_where(other => other.id == part.id) else return
  @parts[at] = part
}

pub fn Lander.remove_part(edit self, id: Int) {
  claim @parts == (old @parts).filter(part => part.id != id)
  claim identical(self, Lander { ..old self, parts: @parts })

  at = @parts.find_where(part => part.id == id) else return
  _ = @parts.remove(at)
}

// Puts the phase last, and gives it the tank of the one before it and a new id, which it returns.
pub fn Lander.add_phase(edit self, take phase: Phase) -> ignorable Int {
  spec before = old @phases
  spec tank_id = if before.size == 0 { (old @tanks)[0].id } else { before[before.size - 1].tank_id }
  spec has_left = any tank in old @tanks { tank.id == tank_id and tank.leaves_after is not none }
  claim succeeds == (before.size < most_phases and not (old phase.delta_v > 0 and has_left))
  claim if fails { identical(self, old self) }
  claim if succeeds {
    @phases == before + [Phase { ..old phase, id: result, tank_id }]
  }

  claim identical(self, Lander { ..old self, phases: @phases, next_id: @next_id })

  if @phases.size >= most_phases { fail Refusal.too_many_phases }
  var longer = copy @phases
  longer.push(Phase { ..phase, id: @next_id, tank_id: @phases.last()?.tank_id else @tanks[0].id })
  check_draws(longer, @tanks)
  @phases = longer
  @next_id += 1
  @next_id - 1
}

// Replaces the phase that has the same id, if it's still there.
pub fn Lander.replace_phase(edit self, take phase: Phase) {
  spec wanted = (old @phases).map(each => if each.id == old phase.id { old phase } else { each })
  claim succeeds == (has_tank(old @tanks, old phase.tank_id) and draws_in_time(wanted, old @tanks))
  claim if fails { identical(self, old self) } else { @phases == wanted }
  claim identical(self, Lander { ..old self, phases: @phases })

  if not has_tank(@tanks, phase.tank_id) { fail Refusal.no_such_tank }
  changed = @phases.map(each => if each.id == phase.id { phase } else { each })
  check_draws(changed, @tanks)
  @phases = changed
}

// Swaps a phase with the one that's `step` places on. What leaves after it goes with it.
pub fn Lander.move_phase(edit self, id: Int, step: Int) {
  spec order = old @phases
  claim every from, phase in order {
    if phase.id == id {
      to = from + step
      if 0 <= to < order.size {
        wanted = order.with_item_at(from, order[to]).with_item_at(to, phase)
        succeeds == draws_in_time(wanted, old @tanks) and if succeeds { @phases == wanted }
      } else {
        succeeds and @phases == order
      }
    }
  }

  claim if not is_known(order, id) { succeeds and @phases == order }
  claim if fails { identical(self, old self) }
  claim identical(self, Lander { ..old self, phases: @phases })

  at = @place_of(id) else return
  if not (0 <= at + step < @phases.size) { return }
  var moved = copy @phases
  moved.swap(at, at + step)
  check_draws(moved, @tanks)
  @phases = moved
}

// Puts two halves in the phase's place, and returns the place of the first. The second keeps the
// phase's id, so whatever left after the phase is still aboard for the whole of its burn.
pub fn Lander.split_phase(edit self, id: Int) -> ignorable Size {
  spec before = old @phases
  claim succeeds == (is_known(before, id) and before.size < most_phases)
  claim if fails { identical(self, old self) }
  claim if succeeds {
    result < before.size
      and before[result].id == id
      and @phases.size == before.size + 1
      and @phases[..result] == before[..result]
      and are_halves(@phases[result], @phases[result + 1], before[result])
      and @phases[result + 2..] == before[result + 1..]
  }

  claim identical(self, Lander { ..old self, phases: @phases, next_id: @next_id })

  at = @place_of(id) else fail Refusal.no_such_phase
  if @phases.size >= most_phases { fail Refusal.too_many_phases }
  whole = @phases[at]
  half = Tenths.units(whole.delta_v.units / 2)
  first = Phase { ..whole, id: @next_id, name: "{whole.name} 1", delta_v: whole.delta_v - half }
  second = Phase { ..whole, name: "{whole.name} 2", delta_v: half }
  @phases[at] = second
  @phases.insert(at, first)
  @next_id += 1
  at
}

spec fn are_halves(first: Phase, second: Phase, whole: Phase) -> Bool {
  first.name == "{whole.name} 1"
    and second.name == "{whole.name} 2"
    and first.delta_v.units + second.delta_v.units == whole.delta_v.units
    and 0 <= first.delta_v.units - second.delta_v.units <= 1
    and first.isp == whole.isp
    and second.isp == whole.isp
    and first.tank_id == whole.tank_id
    and second.tank_id == whole.tank_id
    and second.id == whole.id
}

// It's refused while anything leaves after the phase, even a thing that weighs nothing.
pub fn Lander.remove_phase(edit self, id: Int) {
  // When a thing leaves is the engineer's decision, so only the list of phases may change.
  claim identical(self, Lander { ..old self, phases: @phases })

  claim fails
    == (old @payload_leaves_after == some(id)
      or (any tank in old @tanks { tank.leaves_after == some(id) })
      or any part in old @parts { part.leaves_after == some(id) })
  claim if fails { identical(self, old self) }
  claim if succeeds { @phases == (old @phases).filter(phase => phase.id != id) }

  if @payload_leaves_after == some(id)
      or @tanks.any(tank => tank.leaves_after == some(id))
      or @parts.any(part => part.leaves_after == some(id)) {
    fail Refusal.phase_has_releases(id)
  }

  at = @place_of(id) else return
  _ = @phases.remove(at)
}

// Puts the tank last and gives it a new id, which it returns.
pub fn Lander.add_tank(edit self, take tank: Tank) -> ignorable Int {
  claim succeeds == (is_known(old @phases, old tank.leaves_after) and old @tanks.size < most_tanks)
  claim if fails { identical(self, old self) }
  claim if succeeds { @tanks == old @tanks + [Tank { ..old tank, id: result }] }
  claim identical(self, Lander { ..old self, tanks: @tanks, next_id: @next_id })

  if not is_known(@phases, tank.leaves_after) { fail Refusal.no_such_phase }
  if @tanks.size >= most_tanks { fail Refusal.too_many_tanks }
  @tanks.push(Tank { ..tank, id: @next_id })
  @next_id += 1
  @next_id - 1
}

// Replaces the tanks that have the same ids, if they're still there. They change together, so that
// a refusal names the first phase that any of them would leave without its tank.
pub fn Lander.replace_tanks(edit self, edited: [Tank]) {
  spec wanted = (old @tanks).map(each => edited.first_where(tank => tank.id == each.id) else each)
  claim succeeds
    == ((every tank in wanted { is_known(old @phases, tank.leaves_after) })
      and draws_in_time(old @phases, wanted))
  claim if fails { identical(self, old self) } else { @tanks == wanted }
  claim identical(self, Lander { ..old self, tanks: @tanks })

  changed = @tanks.map(each => edited.first_where(tank => tank.id == each.id) else each)
  if not changed.all(tank => is_known(@phases, tank.leaves_after)) { fail Refusal.no_such_phase }
  check_draws(@phases, changed)
  @tanks = changed
}

// It's refused while any phase draws on the tank, even a phase that burns nothing.
pub fn Lander.remove_tank(edit self, id: Int) {
  claim identical(self, Lander { ..old self, tanks: @tanks })
  claim fails
    == ((any phase in old @phases { phase.tank_id == id })
      or (old @tanks.size == 1 and (old @tanks)[0].id == id))
  claim if fails { identical(self, old self) }
  claim if succeeds { @tanks == (old @tanks).filter(tank => tank.id != id) }

  at = @tanks.find_where(tank => tank.id == id) else return
  if @tanks.size == 1 { fail Refusal.only_tank }
  if @phases.any(phase => phase.tank_id == id) { fail Refusal.tank_is_in_use(id) }
  _ = @tanks.remove(at)
}

pub fn Lander.tank_place(self, tank_id: Int) -> Size {
  claim result < @tanks.size and @tanks[result].id == tank_id

  @tanks.find_where(tank => tank.id == tank_id)
    else panic("a lander only refers to tanks that it has")
}

fn Lander.place_of(self, phase_id: Int) -> Size? {
  @phases.find_where(phase => phase.id == phase_id)
}
