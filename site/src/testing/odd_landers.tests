// Landers that are unlike the cargo example, for the page tests that compare one figure with
// another.
import test_tabs { BrowserTab, open_tab }
import ../rules/lander { Lander, Phase, Terms }
import ../rules/parts { Part }
import ../rules/tanks { Tank, main_tank }
import ../rules/units { Name }
import ../samples
import ./opening { store_lander }

pub type OddLander = round_trip | grounded | shuffled | staged

// The window is tall enough for a grid to draw all of its rows.
pub fn open_with(odd: OddLander, sheet: Str? = none) -> BrowserTab {
  lander = match odd {
    :round_trip => samples.round_trip
    :grounded => grounded()
    :shuffled => shuffled()
    :staged => staged()
  }

  tab = open_tab("/")
  tab.resize(1440, 2400)
  store_lander(tab, lander)
  expect tab.value("Lander name") == lander.name
  if sheet is some(name) { tab.click(name) }
  tab
}

// It has no phases.
fn grounded() -> Lander {
  var lander = Lander("Grounded", terms: Terms { payload: 3 })
  lander.replace_tanks([main_tank(1000, unusable: 0.5)])
  lander.add_part(Part { id: 0, name: "Frame", unit_mass: 10.001 })
  lander
}

// Its phases share a name and aren't in the order of their ids. The payload leaves with two parts
// after the first burn, and nothing is left after the last. Its tank is the tighter limit.
fn shuffled() -> Lander {
  var lander = Lander("Shuffled", terms: Terms { payload: 33.333, reserve: 3 })
  second = lander.add_phase(Phase { id: 0, name: "Hop", delta_v: 310 })
  first = lander.add_phase(Phase { id: 0, name: "Hop", delta_v: 520 })
  last = lander.add_phase(Phase { id: 0, name: "Hop", delta_v: 170 })
  lander.replace_tanks([main_tank(90, unusable: 1.001)])
  lander.move_phase(first, -1)
  lander.release_payload_after(first)
  for part in [
    Part { id: 0, name: "Frame", unit_mass: 120.007, leaves_after: last },
    Part { id: 0, name: "Bolt", quantity: 101, unit_mass: 0.007, leaves_after: first },
    Part { id: 0, name: "Cell", subsystem: :power, unit_mass: 9.5, leaves_after: first },
    Part { id: 0, name: "Tank", unit_mass: 31, maturity: :existing, leaves_after: second },
    Part { id: 0, name: "Spare", subsystem: :other, quantity: 0, unit_mass: 50 },
  ] {
    lander.add_part(part)
  }

  lander
}

// Its first and third burns share a tank, which leaves after the third. Another tank leaves before
// the coast that names it, and is called what a line of Mass by phase is. A third feeds nothing.
fn staged() -> Lander {
  var lander = Lander("Staged", terms: Terms { payload: 10 })
  names: List<Name> = ["Capture", "Trim", "Landing", "Rest"]
  ids = names.map(name => lander.add_phase(Phase { id: 0, name }))
  small =
    lander.add_tank(Tank { id: 0, name: "Total", size: 20, unusable: 1.5, leaves_after: ids[1] })
  lander.add_tank(Tank { id: 0, name: "Spare", size: 3, unusable: 2 })
  lander.replace_tanks([Tank { ..main_tank(400, unusable: 7), leaves_after: ids[2] }])
  lander.replace_phase(Phase { ..lander.phases[0], delta_v: 800 })
  lander.replace_phase(Phase { ..lander.phases[1], delta_v: 100, tank_id: small })
  lander.replace_phase(Phase { ..lander.phases[2], delta_v: 1700 })
  lander.replace_phase(Phase { ..lander.phases[3], tank_id: small })
  lander.add_part(Part { id: 0, name: "Frame", unit_mass: 100 })
  lander.add_part(Part { id: 0, name: "Pod", unit_mass: 8, leaves_after: ids[1] })
  lander
}

// The copies of the part leave after each phase in turn. With `some_stay`, staying aboard has a
// turn too.
pub fn largest_lander(
  part: Part,
  copies: Size,
  phases: [Phase],
  some_stay: Bool = false,
) -> Lander {
  var lander = Lander("Largest")
  ids = phases.map(phase => lander.add_phase(phase))
  turns = if some_stay { ids.size + 1 } else { ids.size }
  for at in 0..copies {
    lander.add_part(Part { ..part, leaves_after: ids.get(at % turns) })
  }

  lander
}
