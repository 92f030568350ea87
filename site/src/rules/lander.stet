// All that an engineer has typed about one lander, and the ways in which that can be changed.
import json { Json }
import ./capacity { Limits }
import ./growth { Allowances, Maturity }
import ./parts { Part }
import ./rocket { DeltaV, Isp, Reserve }
import ./units { Mass, Name, Percent }

// The page draws a column for each phase, and flies the mission many times over for each.
pub const most_phases = 30

// Every edit saves the whole lander and works its budget out again, which has to stay quick.
pub const most_parts = 2000

// A phase is one burn, and then the release of whatever leaves after it.
pub data Phase { key id: Int, name: Name, delta_v: DeltaV = 0, isp: Isp = 310 }

// `payload` is what customers have booked, which the margins are measured with.
pub data Terms {
  limits: Limits = Limits { tank: 1000, launch: 1500 },
  payload: Mass = 0,
  residual: Mass = 0,
  reserve: Reserve = 0,
  allowances: Allowances = Allowances {},
}

pub type Lander {
  pub name: Name,
  pub terms: Terms,
  pub readonly parts: List<Part>,
  pub readonly phases: List<Phase>,
  pub readonly payload_leaves_after: Int? = none,
  next_id: Size,
}
  claim @phases.size <= most_phases and @parts.size <= most_parts
  // Nothing leaves after a phase that isn't there.
  // allow(slow-guard): The first claim limits the sizes.
  claim every part in @parts { is_known(@phases, part.leaves_after) }
  claim is_known(@phases, @payload_leaves_after)
  // No two parts, and no two phases, have the same id.
  // allow(slow-guard): The first claim limits the sizes.
  claim every at, part in @parts {
    part.id < @next_id and every earlier in 0..at { @parts[earlier].id != part.id }
  }
  // allow(slow-guard): The first claim limits the sizes.
  claim every at, phase in @phases {
    phase.id < @next_id and every earlier in 0..at { @phases[earlier].id != phase.id }
  }

pub Lander is Json

pub type Refusal = no_such_phase | too_many_parts | too_many_phases | allowances_out_of_order

fn is_known(phases: [Phase], leaves_after: Int?) -> Bool {
  id = leaves_after else return true
  phases.any(phase => phase.id == id)
}

pub fn Lander.new(take name: Name, terms: Terms = Terms {}) -> Lander {
  Lander { name, terms, parts: [], phases: [], next_id: 1 }
}

pub fn Lander.set_allowance(edit self, maturity: Maturity, percent: Percent) {
  @terms.allowances =
    @terms.allowances.changed(maturity, percent) else fail Refusal.allowances_out_of_order
}

pub fn Lander.release_payload_after(edit self, phase_id: Int?) {
  if not is_known(@phases, phase_id) { fail Refusal.no_such_phase }
  @payload_leaves_after = phase_id
}

// Gives the part a new id, and returns that.
pub fn Lander.add_part(edit self, take part: Part) -> ignorable Int {
  claim if succeeds { @parts == old @parts + [Part { ..old part, id: result }] }

  if not is_known(@phases, part.leaves_after) { fail Refusal.no_such_phase }
  if @parts.size >= most_parts { fail Refusal.too_many_parts }
  @parts.push(Part { ..part, id: @next_id })
  @next_id += 1
  @next_id - 1
}

// Replaces the part that has the same id, if it's still there.
pub fn Lander.replace_part(edit self, take part: Part) {
  if not is_known(@phases, part.leaves_after) { fail Refusal.no_such_phase }
  at = @parts.find_where(other => other.id == part.id) else return
  @parts[at] = part
}

pub fn Lander.remove_part(edit self, id: Int) {
  at = @parts.find_where(part => part.id == id) else return
  _ = @parts.remove(at)
}

// Puts the phase last and gives it a new id, which it returns.
pub fn Lander.add_phase(edit self, take phase: Phase) -> ignorable Int {
  if @phases.size >= most_phases { fail Refusal.too_many_phases }
  @phases.push(Phase { ..phase, id: @next_id })
  @next_id += 1
  @next_id - 1
}

// Replaces the phase that has the same id, if it's still there.
pub fn Lander.replace_phase(edit self, take phase: Phase) {
  at = @place_of(phase.id) else return
  @phases[at] = phase
}

// Swaps a phase with the one that's `step` places on. What leaves after it goes with it.
pub fn Lander.move_phase(edit self, id: Int, step: Int) {
  at = @place_of(id) else return
  if 0 <= at + step < @phases.size { @phases.swap(at, at + step) }
}

// Whatever left after this phase now leaves after the one before, so it's aboard for just the same
// burns as it was. The first phase has none before it, so there the next one takes over.
pub fn Lander.remove_phase(edit self, id: Int) {
  // No hardware is lost with it.
  claim @parts.size == old @parts.size
  claim every at, part in old @parts {
    Part { ..@parts[at], leaves_after: part.leaves_after } == part
  }

  at = @place_of(id) else return
  heir = @heir_of(at)?.id
  @parts = @parts.map(part => Part { ..part, leaves_after: passed_on(part.leaves_after, id, heir) })
  @payload_leaves_after = passed_on(@payload_leaves_after, id, heir)
  _ = @phases.remove(at)
}

// The phase that takes over the releases of the one at this place, if that's removed.
pub fn Lander.heir_of(self, at: Size) -> read Phase? {
  @phases.get(if at == 0 { 1 } else { at - 1 })
}

fn passed_on(leaves_after: Int?, removed: Int, heir: Int?) -> Int? {
  if leaves_after == some(removed) { heir } else { leaves_after }
}

pub fn Lander.place_of(self, phase_id: Int) -> Size? {
  @phases.find_where(phase => phase.id == phase_id)
}
