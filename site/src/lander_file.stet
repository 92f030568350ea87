// A lander as the file that Save a copy writes, and back.
import json { Json }
import ./rules/growth { Maturity }
import ./rules/lander { Lander, Phase, first_stranded, most_phases, most_tanks }
import ./rules/lander_v1 { LimitsV1 }
import ./rules/parts { Quantity, Subsystem }
import ./rules/releases { releases_of }
import ./rules/rocket { DeltaV, Isp, Reserve }
import ./rules/tanks { Tank, tank_labels }
import ./rules/units { Mass, Name, Percent }

pub fn write(lander: Lander) -> Text { json.pretty(json.encode(lander)) }

pub fn read(text: Str) -> Lander {
  // This comes first, or a default could put the allowances out of order and hide what's missing.
  if is_older(text) {
    _ = json.decode_strict<FullLanderV1>(text)
  } else {
    _ = json.decode_strict<FullLander>(text)
    check_tanks(text)
  }

  json.decode_strict<Lander>(text)
}

// Either field marks a file as newer, so one that has lost its tanks isn't given a main tank.
fn is_older(text: Str) -> Bool {
  file = json.parse(text)
  file.root().get("stet_version") is none and file.root().get("tanks") is none
}

// A copy never opens as a different lander. That it does open is left to the tests.
pub proof fn a_copy_is_exact(lander: Lander) {
  require read(write(lander)) succeeds

  claim read(write(lander)) == lander
}

pub data StrandedBurn { phase: Text, tank: Text }

pub StrandedBurn is Shown {
  fn text(self) -> LogLine { "{@phase} would draw on {@tank} after that tank has left" }
}

// A Lander refuses the same files as it's read, but can't say which phase or tank is at fault.
fn check_tanks(text: Str) {
  file = json.parse(text)
  phases = file.at("phases").decode<List<Phase>>()
  tanks = file.at("tanks").decode<List<Tank>>()
  if phases.size > most_phases {
    fail file.at("phases").error("must have at most {most_phases} phases")
  }

  if not (1 <= tanks.size <= most_tanks) {
    fail file.at("tanks").error("must have 1 to {most_tanks} tanks")
  }

  stranded = first_stranded(phases, tanks)
  for at, phase in phases {
    place = tanks.find_where(tank => tank.id == phase.tank_id)
      else fail file.at("phases").item(at).at("tank_id").error("isn't the id of a tank")
    if stranded == some(at) {
      fail StrandedBurn { phase: releases_of(phases)[at].label, tank: tank_labels(tanks)[place] }
    }
  }
}

// What a file has to give. These are a lander's own fields without their defaults, which are for a
// new row or lander, and mustn't stand in for a figure that a file has lost.
data FullLander is Json {
  stet_version: Int,
  name: Name,
  terms: FullTerms,
  parts: List<FullPart>,
  phases: List<FullPhase>,
  tanks: List<FullTank>,
  payload_leaves_after: Int?,
  next_id: Size,
}

data FullTerms { launch_limit: Mass, payload: Mass, reserve: Reserve, allowances: FullAllowances }

data FullAllowances {
  estimated: Percent,
  layout: Percent,
  detailed: Percent,
  existing: Percent,
  weighed: Percent,
}

data FullPart {
  id: Int,
  name: Name,
  subsystem: Subsystem,
  quantity: Quantity,
  unit_mass: Mass,
  maturity: Maturity,
  leaves_after: Int?,
}

data FullPhase { id: Int, name: Name, delta_v: DeltaV, isp: Isp, tank_id: Int }

data FullTank { id: Int, name: Name, size: Mass, unusable: Mass, leaves_after: Int? }

// The same for a file from before there were tanks.
data FullLanderV1 is Json {
  name: Name,
  terms: FullTermsV1,
  parts: List<FullPart>,
  phases: List<FullPhaseV1>,
  payload_leaves_after: Int?,
  next_id: Size,
}

data FullTermsV1 {
  limits: LimitsV1,
  payload: Mass,
  residual: Mass,
  reserve: Reserve,
  allowances: FullAllowances,
}

data FullPhaseV1 { id: Int, name: Name, delta_v: DeltaV, isp: Isp }
