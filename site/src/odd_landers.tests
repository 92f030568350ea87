// Landers that are unlike the cargo example, for the page tests that compare one figure with
// another.
import json
import test_tabs { BrowserTab, open_tab }
import ./rules/lander { Lander, Phase, Terms }
import ./rules/parts { Part }
import ./rules/tanks { main_tank }
import ./samples

pub type OddLander = round_trip | grounded | shuffled

// The window is tall enough for a grid to draw all of its rows.
pub fn open_with(odd: OddLander) -> BrowserTab {
  lander = match odd {
    :round_trip => samples.round_trip
    :grounded => grounded()
    :shuffled => shuffled()
  }

  tab = open_tab("/")
  tab.resize(1440, 2400)
  tab.store(:unsent, "lander", json.encode(lander))
  expect tab.value("Lander name") == lander.name
  tab
}

// It has no phases.
fn grounded() -> Lander {
  var lander = Lander("Grounded", terms: Terms { payload: 3 })
  lander.replace_tanks([main_tank(1000, unusable: 0.5)])
  lander.add_part(Part { id: 0, name: "Frame", unit_mass: 10.001 })
  lander
}

// Its phases share a name and aren't in the order of their ids. The payload leaves with two parts
// after the first burn, and nothing is left after the last. Its tank is the tighter limit.
fn shuffled() -> Lander {
  var lander = Lander("Shuffled", terms: Terms { payload: 33.333, reserve: 3 })
  second = lander.add_phase(Phase { id: 0, name: "Hop", delta_v: 310 })
  first = lander.add_phase(Phase { id: 0, name: "Hop", delta_v: 520 })
  last = lander.add_phase(Phase { id: 0, name: "Hop", delta_v: 170 })
  lander.replace_tanks([main_tank(90, unusable: 1.001)])
  lander.move_phase(first, -1)
  lander.release_payload_after(first)
  for part in [
    Part { id: 0, name: "Frame", unit_mass: 120.007, leaves_after: last },
    Part { id: 0, name: "Bolt", quantity: 101, unit_mass: 0.007, leaves_after: first },
    Part { id: 0, name: "Cell", subsystem: :power, unit_mass: 9.5, leaves_after: first },
    Part { id: 0, name: "Tank", unit_mass: 31, maturity: :existing, leaves_after: second },
    Part { id: 0, name: "Spare", subsystem: :other, quantity: 0, unit_mass: 50 },
  ] {
    lander.add_part(part)
  }

  lander
}
