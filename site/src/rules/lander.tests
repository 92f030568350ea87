// The phases have the ids 1 to 3, the part has 4, and the main tank has 0.
fn three_phases() -> Lander {
  var lander = Lander("Test")
  for name in ["Cruise", "Capture", "Descent"] { lander.add_phase(Phase { id: 0, name }) }
  lander.add_part(Part { id: 0, name: "Tank", leaves_after: 2 })
  lander.release_payload_after(2)
  lander
}

const spare = Tank { id: 0, name: "Spare" }

test "a phase is removed only once nothing leaves after it" {
  var lander = three_phases()
  lander.remove_phase(1)
  expect lander.remove_phase(2) fails Refusal.phase_has_releases(2)
  lander.release_payload_after(3)
  expect lander.remove_phase(2) fails Refusal.phase_has_releases(2)
  lander.remove_part(4)
  lander.remove_phase(2)
  expect lander.remove_phase(3) fails Refusal.phase_has_releases(3)
  expect lander.phases.map(phase => phase.id) == [3] and lander.payload_leaves_after == some(3)
}

test "a phase moves with its releases, and stops at the ends" {
  var lander = three_phases()
  lander.move_phase(2, -1)
  lander.move_phase(2, -1)
  lander.move_phase(3, 1)
  expect lander.phases.map(phase => phase.id) == [2, 1, 3]
  expect lander.parts[0].leaves_after == some(2)
}

test "a phase splits in its place, and the first half gets any odd tenth" {
  cases: List<(DeltaV, DeltaV, DeltaV)> = [
    (0, 0, 0), (0.1, 0.1, 0), (25, 12.5, 12.5), (25.1, 12.6, 12.5), (7999.9, 4000, 3999.9),
  ]
  for (delta_v, first, second) in cases {
    for at in 0..3 {
      var lander = three_phases()
      tank_id = lander.add_tank(spare)
      whole = Phase { id: at + 1, name: "Hop", delta_v, isp: 287.5, tank_id }
      lander.replace_phase(whole)
      before = copy lander.phases
      expect lander.split_phase(whole.id) == at
      halves: List<Phase> = [
        Phase { ..whole, id: 6, name: "Hop 1", delta_v: first },
        Phase { ..whole, name: "Hop 2", delta_v: second },
      ]

      expect lander.phases == before[..at] + halves + before[at + 1..]
    }
  }
}

test "a part, a tank and the payload that left after a phase leave after its second half" {
  var lander = three_phases()
  lander.replace_phase(Phase { ..lander.phases[1], delta_v: 5 })
  lander.replace_tanks([Tank { ..lander.tanks[0], leaves_after: 2 }])
  lander.split_phase(2)
  second = lander.phases.first_where(phase => phase.name == "Capture 2") else panic("it's split")
  expect [
    lander.parts[0].leaves_after,
    lander.tanks[0].leaves_after,
    lander.payload_leaves_after,
  ].all(release => release == some(second.id))
}

test "a split is refused for a phase that has gone, or if there are thirty" {
  var lander = three_phases()
  expect lander.split_phase(9) fails Refusal.no_such_phase
  for _ in 3..30 { lander.split_phase(2) }
  before = copy lander
  expect lander.split_phase(2) fails Refusal.too_many_phases
  expect lander == before and lander.phases.size == 30
}

test "nothing can leave after a phase that isn't there" {
  var lander = three_phases()
  stray = Part { id: 4, name: "Stray", leaves_after: 9 }
  expect lander.add_part(stray) fails Refusal.no_such_phase
  expect lander.replace_part(stray) fails Refusal.no_such_phase
  expect lander.release_payload_after(9) fails Refusal.no_such_phase
  expect lander.replace_tanks([
    Tank { ..lander.tanks[0], leaves_after: 9 },
  ]) fails Refusal.no_such_phase
}

test "a part that has gone isn't brought back by a late edit" {
  var lander = three_phases()
  lander.remove_part(4)
  lander.replace_part(Part { id: 4, name: "Tank" })
  expect lander.parts.is_empty()
}

test "no edit has a phase with a Δv draw on a tank that has left" {
  var lander = three_phases()
  lander.replace_phase(Phase { ..lander.phases[1], delta_v: 0.1 })
  expect lander.replace_tanks([
    Tank { ..lander.tanks[0], leaves_after: 1 },
  ]) fails Refusal.tank_has_left(2, 0)

  // A tank is there for the burn that it leaves after, and a coast may name it later.
  lander.replace_tanks([Tank { ..lander.tanks[0], leaves_after: 3 }])
  lander.replace_phase(Phase { ..lander.phases[2], delta_v: 5 })
  coast = lander.add_phase(Phase { id: 0, name: "Coast" })
  before = copy lander
  expect lander.replace_phase(Phase {
    ..lander.phases[3],
    delta_v: 0.1,
  }) fails Refusal.tank_has_left(coast, 0)

  expect lander.add_phase(Phase { id: 0, name: "Hop", delta_v: 1 }) fails Refusal.tank_has_left(
    _,
    0,
  )
  expect lander.move_phase(3, -1) fails Refusal.tank_has_left(2, 0)
  expect lander.move_phase(2, 1) fails Refusal.tank_has_left(2, 0)
  expect lander.remove_phase(3) fails Refusal.phase_has_releases(3)
  expect lander == before
}

test "a new phase takes the last phase's tank, or the first tank if there's no phase" {
  var lander = Lander("Test")
  (lower, upper) = (lander.add_tank(spare), lander.add_tank(spare))
  lander.remove_tank(0)
  lander.add_phase(Phase { id: 0, name: "Descent" })
  lander.add_phase(Phase { id: 0, name: "Ascent" })
  lander.replace_phase(Phase { ..lander.phases[1], tank_id: upper })
  lander.add_phase(Phase { id: 0, name: "Return" })
  expect lander.phases.map(phase => phase.tank_id) == [lower, upper, upper]
}

test "tanks that change together are refused for the first phase that any of them strands" {
  var lander = three_phases()
  other = lander.add_tank(spare)
  lander.replace_phase(Phase { ..lander.phases[1], delta_v: 5, tank_id: other })
  lander.replace_phase(Phase { ..lander.phases[2], delta_v: 5 })
  early = lander.tanks.map(tank => Tank { ..tank, leaves_after: 1 })
  expect lander.replace_tanks(early) fails Refusal.tank_has_left(2, other)
}

test "a tank is removed only if no phase draws on it, and it isn't the only one" {
  var lander = three_phases()
  other = lander.add_tank(spare)
  expect lander.remove_tank(0) fails Refusal.tank_is_in_use(0)
  lander.remove_tank(other)
  lander.remove_tank(other)
  expect lander.remove_tank(0) fails Refusal.only_tank
  expect lander.replace_phase(Phase {
    ..lander.phases[0],
    tank_id: other,
  }) fails Refusal.no_such_tank
}

test "there are at most eight tanks" {
  var lander = Lander("Test")
  for _ in 0..7 { lander.add_tank(spare) }
  expect lander.add_tank(spare) fails Refusal.too_many_tanks
}

test "there are at most thirty phases" {
  var lander = Lander("Test")
  for _ in 0..30 { lander.add_phase(Phase { id: 0, name: "Hop" }) }
  expect lander.add_phase(Phase { id: 0, name: "Hop" }) fails Refusal.too_many_phases
}

test "a saved lander reads back, unless it breaks a rule" {
  saved = json.encode(three_phases())
  expect json.try_decode<Lander>(saved) == some(three_phases())
  for (sound, broken) in [
    (`"leaves_after":2`, `"leaves_after":9`),
    (`"id":3`, `"id":1`),
    (`"tank_id":0`, `"tank_id":9`),
    (`"layout":15`, `"layout":30`),
    (`"quantity":1`, `"quantity":-1`),
  ] {
    expect json.try_decode<Lander>(saved.replace(sound, broken)) is none
  }
}

test "a lander whose file has used up its ids can still be added to" {
  saved = json.encode(three_phases()).replace(`"next_id":5`, `"next_id":72057594037927936`)
  var lander = Lander("Before")
  lander.replace_with(json.decode<Lander>(saved))
  expect lander.add_part(Part { id: 0, name: "Bolt" }) == 6
}

const number_bytes = ascii_set("0123456789.")

test "a saved number can be at its limit, and not past it" {
  saved = json.encode(three_phases())
  for (field, limit, too_far) in [
    ("unit_mass", "1000000", "1000000.001"),
    ("quantity", "9999", "10000"),
    ("delta_v", "0", "-0.1"),
    ("delta_v", "8000", "8000.1"),
    ("isp", "50", "49.9"),
    ("isp", "10000", "10000.1"),
    ("reserve", "25", "25.1"),
  ] {
    (before, some(rest)) = saved.cut_text("\"{field}\":") else panic("it's saved")
    after = rest[rest.bytes.skip(0, number_bytes)..]
    expect json.try_decode<Lander>("{before}\"{field}\":{limit}{after}") is not none
    expect json.try_decode<Lander>("{before}\"{field}\":{too_far}{after}") is none
  }
}

test "there are at most two thousand parts" {
  var lander = Lander("Test")
  for _ in 0..2000 { lander.add_part(Part { id: 0, name: "Bolt" }) }
  expect lander.add_part(Part { id: 0, name: "Bolt" }) fails Refusal.too_many_parts
}
