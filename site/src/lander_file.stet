// A lander as the file that Save a copy writes, and back.
import json { Json }
import ./rules/capacity { Limits }
import ./rules/growth { Maturity }
import ./rules/lander { Lander }
import ./rules/parts { Quantity, Subsystem }
import ./rules/rocket { DeltaV, Isp, Reserve }
import ./rules/units { Mass, Name, Percent }

pub fn write(lander: Lander) -> Text { json.pretty(json.encode(lander)) }

pub fn read(text: Str) -> Lander {
  // This comes first, or a default could put the allowances out of order and hide what's missing.
  _ = json.decode_strict<FullLander>(text)
  json.decode_strict<Lander>(text)
}

// A copy never opens as a different lander. That it does open is left to the tests.
pub proof fn a_copy_is_exact(lander: Lander) {
  require read(write(lander)) succeeds

  claim read(write(lander)) == lander
}

// What a file has to give. These are a lander's own fields without their defaults, which are for a
// new row or lander, and mustn't stand in for a figure that a file has lost.
data FullLander is Json {
  name: Name,
  terms: FullTerms,
  parts: List<FullPart>,
  phases: List<FullPhase>,
  payload_leaves_after: Int?,
  next_id: Size,
}

data FullTerms {
  limits: Limits,
  payload: Mass,
  residual: Mass,
  reserve: Reserve,
  allowances: FullAllowances,
}

data FullAllowances {
  estimated: Percent,
  layout: Percent,
  detailed: Percent,
  existing: Percent,
  weighed: Percent,
}

data FullPart {
  id: Int,
  name: Name,
  subsystem: Subsystem,
  quantity: Quantity,
  unit_mass: Mass,
  maturity: Maturity,
  leaves_after: Int?,
}

data FullPhase { id: Int, name: Name, delta_v: DeltaV, isp: Isp }
