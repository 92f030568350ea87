// A lander as it was saved when all its propellant was one pool. Old copies and saves are read as
// this, so it mustn't change.
import json { Json }
import ./growth { Allowances }
import ./lander { most_parts, most_phases }
import ./parts { Part }
import ./rocket { DeltaV, Isp, Reserve }
import ./units { Mass, Name }

pub data PhaseV1 { key id: Int, name: Name, delta_v: DeltaV = 0, isp: Isp = 310 }

pub data LimitsV1 { tank: Mass, launch: Mass }
pub LimitsV1 is Json

pub data TermsV1 {
  limits: LimitsV1 = LimitsV1 { tank: 1000, launch: 1500 },
  payload: Mass = 0,
  residual: Mass = 0,
  reserve: Reserve = 0,
  allowances: Allowances = Allowances {},
}

pub type LanderV1 {
  pub name: Name,
  pub terms: TermsV1,
  pub readonly parts: List<Part>,
  pub readonly phases: List<PhaseV1>,
  pub readonly payload_leaves_after: Int? = none,
  pub readonly next_id: Size,
}
  claim @phases.size <= most_phases and @parts.size <= most_parts
  // allow(slow-guard): The first claim limits the sizes.
  claim every part in @parts { is_known(@phases, part.leaves_after) }
  claim is_known(@phases, @payload_leaves_after)
  // allow(slow-guard): The first claim limits the sizes.
  claim every at, part in @parts {
    part.id < @next_id and every earlier in 0..at { @parts[earlier].id != part.id }
  }
  // allow(slow-guard): The first claim limits the sizes.
  claim every at, phase in @phases {
    phase.id < @next_id and every earlier in 0..at { @phases[earlier].id != phase.id }
  }

pub LanderV1 is Json

fn is_known(phases: [PhaseV1], leaves_after: Int?) -> Bool {
  id = leaves_after else return true
  phases.any(phase => phase.id == id)
}
