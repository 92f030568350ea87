// Claims that removing or splitting a phase keeps what's aboard. The page never calls these.
import ../lander { Lander, is_aboard }
import ../manifest { unusable_aboard }

// Removing a phase takes nothing off a burn that remains, and puts nothing back on one.
pub fn removal_keeps_the_loads(lander: Lander, gone: Size, kept: Size) -> ProofOnly<Bool> {
  require gone < lander.phases.size and kept < lander.phases.size and gone != kept

  claim result

  var shorter = copy lander
  shorter.remove_phase(lander.phases[gone].id) catch _ { return proof_only(shorter == lander) }
  place: Size = if kept < gone { kept } else { kept - 1 }
  proof_only(
    is_aboard(shorter.phases, shorter.payload_leaves_after, place)
        == is_aboard(lander.phases, lander.payload_leaves_after, kept)
      and unusable_aboard(shorter, place) == unusable_aboard(lander, kept)
      and (every at, part in lander.parts {
        is_aboard(shorter.phases, shorter.parts[at].leaves_after, place)
          == is_aboard(lander.phases, part.leaves_after, kept)
      }),
  )
}

// Splitting a phase takes nothing off a burn, and puts nothing back on one. Both halves carry what
// the whole phase did. `place` is that of any phase after the split, or the mission's end.
pub fn split_keeps_the_loads(lander: Lander, whole: Size, place: Size) -> ProofOnly<Bool> {
  require whole < lander.phases.size and place <= lander.phases.size + 1

  claim result

  var longer = copy lander
  longer.split_phase(lander.phases[whole].id) catch _ { return proof_only(longer == lander) }
  former: Size = if place <= whole { place } else { place - 1 }
  proof_only(
    is_aboard(longer.phases, longer.payload_leaves_after, place)
        == is_aboard(lander.phases, lander.payload_leaves_after, former)
      and (every at, tank in lander.tanks {
        is_aboard(longer.phases, longer.tanks[at].leaves_after, place)
          == is_aboard(lander.phases, tank.leaves_after, former)
      })
      and (every at, part in lander.parts {
        is_aboard(longer.phases, longer.parts[at].leaves_after, place)
          == is_aboard(lander.phases, part.leaves_after, former)
      }),
  )
}
