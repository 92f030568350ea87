// All that an engineer has typed about one lander, and the ways in which that can be changed.
import json { Json }
import ./capacity { Limits }
import ./growth { Allowances, Maturity }
import ./parts { Part }
import ./rocket { DeltaV, Isp, Reserve }
import ./units { Mass, Name, Percent }

// The page draws a column for each phase, and flies the mission many times over for each.
pub const most_phases = 30

// Every edit saves the whole lander and works its budget out again, which has to stay quick.
pub const most_parts = 2000

// A phase is one burn, and then the release of whatever leaves after it.
pub data Phase { key id: Int, name: Name, delta_v: DeltaV = 0, isp: Isp = 310 }

// `payload` is what customers have booked, which the margins are measured with.
pub data Terms {
  limits: Limits = Limits { tank: 1000, launch: 1500 },
  payload: Mass = 0,
  residual: Mass = 0,
  reserve: Reserve = 0,
  allowances: Allowances = Allowances {},
}

pub type Lander {
  pub name: Name,
  pub terms: Terms,
  pub readonly parts: List<Part>,
  pub readonly phases: List<Phase>,
  pub readonly payload_leaves_after: Int? = none,
  next_id: Size,
}
  claim @phases.size <= most_phases and @parts.size <= most_parts
  // Nothing leaves after a phase that isn't there.
  // allow(slow-guard): The first claim limits the sizes.
  claim every part in @parts { is_known(@phases, part.leaves_after) }
  claim is_known(@phases, @payload_leaves_after)
  // No two parts, and no two phases, have the same id.
  // allow(slow-guard): The first claim limits the sizes.
  claim every at, part in @parts {
    part.id < @next_id and every earlier in 0..at { @parts[earlier].id != part.id }
  }
  // allow(slow-guard): The first claim limits the sizes.
  claim every at, phase in @phases {
    phase.id < @next_id and every earlier in 0..at { @phases[earlier].id != phase.id }
  }

pub Lander is Json

pub type Refusal =
  | no_such_phase
  | phase_has_releases(phase_id: Int)
  | too_many_parts
  | too_many_phases
  | allowances_out_of_order

fn is_known(phases: [Phase], leaves_after: Int?) -> Bool {
  claim result == (leaves_after is none or any phase in phases { leaves_after == some(phase.id) })

  id = leaves_after else return true
  phases.any(phase => phase.id == id)
}

pub fn Lander.new(take name: Name, terms: Terms = Terms {}) -> Lander {
  Lander { name, terms, parts: [], phases: [], next_id: 1 }
}

pub fn Lander.replace_with(edit self, other: Lander) {
  // Ticks and open cells go by id, and mustn't pass from the old lander to the new.
  claim every part in @parts {
    every former in old @parts { part.id != former.id }
  }

  claim every phase in @phases {
    every former in old @phases { phase.id != former.id }
  }

  claim is_alike(self, other)

  self = other.numbered_from(@next_id)
}

// The same lander with new ids, which run through the phases and then the parts.
fn Lander.numbered_from(self, first_id: Size) -> Lander {
  first_part_id = first_id + @phases.size
  Lander {
    ..self,
    phases: List.filled_by(@phases.size, at => Phase { ..@phases[at], id: first_id + at }),
    parts: List.filled_by(@parts.size, at => Part {
      ..@parts[at],
      id: first_part_id + at,
      leaves_after: @new_phase_id(@parts[at].leaves_after, first_id),
    }),
    payload_leaves_after: @new_phase_id(@payload_leaves_after, first_id),
    next_id: first_part_id + @parts.size,
  }
}

fn Lander.new_phase_id(self, phase_id: Int?, first_id: Size) -> Int? {
  place = @place_of(try phase_id) else panic("a lander only refers to phases that it has")
  first_id + place
}

pub fn Lander.equals_but_for_ids(self, other: Lander) -> Bool {
  @numbered_from(1) == other.numbered_from(1)
}

// They differ at most in their ids, and each thing leaves at the same place in the mission.
spec fn is_alike(a: Lander, b: Lander) -> Bool {
  a.name == b.name
    and a.terms == b.terms
    and a.parts.size == b.parts.size
    and a.phases.size == b.phases.size
    and (every at, part in a.parts {
      part == Part { ..b.parts[at], id: part.id, leaves_after: part.leaves_after }
    })
    and every place, phase in a.phases {
      (in_a, in_b) = (some(phase.id), some(b.phases[place].id))
      phase == Phase { ..b.phases[place], id: phase.id }
        and (a.payload_leaves_after == in_a) == (b.payload_leaves_after == in_b)
        and every at, part in a.parts {
          (part.leaves_after == in_a) == (b.parts[at].leaves_after == in_b)
        }
    }
}

pub fn Lander.set_allowance(edit self, maturity: Maturity, percent: Percent) {
  spec wanted = (old @terms.allowances).changed(maturity, percent)
  claim fails == (wanted is none)
  claim @terms == Terms { ..old @terms, allowances: wanted else old @terms.allowances }
  claim identical(self, Lander { ..old self, terms: @terms })

  @terms.allowances =
    @terms.allowances.changed(maturity, percent) else fail Refusal.allowances_out_of_order
}

pub fn Lander.release_payload_after(edit self, phase_id: Int?) {
  claim succeeds == is_known(old @phases, phase_id)
  claim if fails { identical(self, old self) }
  claim if succeeds {
    identical(self, Lander { ..old self, payload_leaves_after: phase_id })
  }

  if not is_known(@phases, phase_id) { fail Refusal.no_such_phase }
  @payload_leaves_after = phase_id
}

// Gives the part a new id, and returns that.
pub fn Lander.add_part(edit self, take part: Part) -> ignorable Int {
  claim succeeds == (is_known(old @phases, old part.leaves_after) and old @parts.size < most_parts)
  claim if fails { identical(self, old self) }
  claim if succeeds { @parts == old @parts + [Part { ..old part, id: result }] }
  claim identical(self, Lander { ..old self, parts: @parts, next_id: @next_id })

  if not is_known(@phases, part.leaves_after) { fail Refusal.no_such_phase }
  if @parts.size >= most_parts { fail Refusal.too_many_parts }
  @parts.push(Part { ..part, id: @next_id })
  @next_id += 1
  @next_id - 1
}

// Replaces the part that has the same id, if it's still there.
pub fn Lander.replace_part(edit self, take part: Part) {
  claim succeeds == is_known(old @phases, old part.leaves_after)
  claim if fails { identical(self, old self) }
  claim if succeeds {
    @parts == (old @parts).map(each => if each.id == old part.id { old part } else { each })
  }

  claim identical(self, Lander { ..old self, parts: @parts })

  if not is_known(@phases, part.leaves_after) { fail Refusal.no_such_phase }
  at = @parts.find_where(other => other.id == part.id) else return
  @parts[at] = part
}

pub fn Lander.remove_part(edit self, id: Int) {
  claim @parts == (old @parts).filter(part => part.id != id)
  claim identical(self, Lander { ..old self, parts: @parts })

  at = @parts.find_where(part => part.id == id) else return
  _ = @parts.remove(at)
}

// Puts the phase last and gives it a new id, which it returns.
pub fn Lander.add_phase(edit self, take phase: Phase) -> ignorable Int {
  claim succeeds == (old @phases.size < most_phases)
  claim if fails { identical(self, old self) }
  claim if succeeds { @phases == old @phases + [Phase { ..old phase, id: result }] }
  claim identical(self, Lander { ..old self, phases: @phases, next_id: @next_id })

  if @phases.size >= most_phases { fail Refusal.too_many_phases }
  @phases.push(Phase { ..phase, id: @next_id })
  @next_id += 1
  @next_id - 1
}

// Replaces the phase that has the same id, if it's still there.
pub fn Lander.replace_phase(edit self, take phase: Phase) {
  claim @phases == (old @phases).map(each => if each.id == old phase.id { old phase } else { each })
  claim identical(self, Lander { ..old self, phases: @phases })

  at = @place_of(phase.id) else return
  @phases[at] = phase
}

// Swaps a phase with the one that's `step` places on. What leaves after it goes with it.
pub fn Lander.move_phase(edit self, id: Int, step: Int) {
  spec order = old @phases
  claim every from, phase in order {
    if phase.id == id {
      to = from + step
      @phases
        == if 0 <= to < order.size {
          order.with_item_at(from, order[to]).with_item_at(to, phase)
        } else {
          order
        }
    }
  }

  claim if not is_known(order, id) { @phases == order }
  claim identical(self, Lander { ..old self, phases: @phases })

  at = @place_of(id) else return
  if 0 <= at + step < @phases.size { @phases.swap(at, at + step) }
}

// It's refused while anything leaves after the phase, even a thing that weighs nothing.
pub fn Lander.remove_phase(edit self, id: Int) {
  // When a thing leaves is the engineer's decision, so only the list of phases may change.
  claim identical(self, Lander { ..old self, phases: @phases })

  claim fails
    == (old @payload_leaves_after == some(id)
      or any part in old @parts { part.leaves_after == some(id) })
  claim if fails { identical(self, old self) }
  claim if succeeds { @phases == (old @phases).filter(phase => phase.id != id) }

  if @payload_leaves_after == some(id) or @parts.any(part => part.leaves_after == some(id)) {
    fail Refusal.phase_has_releases(id)
  }

  at = @place_of(id) else return
  _ = @phases.remove(at)
}

fn Lander.place_of(self, phase_id: Int) -> Size? {
  @phases.find_where(phase => phase.id == phase_id)
}
