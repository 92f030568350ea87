import test_tabs { BrowserTab, css, open_tab }
import ../testing/odd_landers { OddLander, open_with }
import ../testing/reading { column_masses, grid_line, masses, under }

with test_tabs

test "the mass is followed through every burn and release" {
  tab = open_tab("/")
  tab.resize(1440, 1400)
  tab.click("Mass by phase")
  expect tab.texts(css(".sheet tr[aria-rowindex]")) == [
    "Mass, kg Separation Course trims Orbit capture Deorbit Braking Touchdown At the end",
    "Structure 161.360 128.400 128.400 128.400 128.400 128.400 128.400",
    "Propulsion 139.510 139.510 139.510 139.510 139.510 139.510 139.510",
    "Power 44.184 44.184 23.484 23.484 23.484 23.484 23.484",
    "Avionics 34.680 34.680 34.680 34.680 34.680 34.680 34.680",
    "Guidance 14.375 14.375 14.375 14.375 14.375 14.375 14.375",
    "Comms 8.034 8.034 8.034 8.034 8.034 8.034 8.034",
    "Thermal 20.000 20.000 20.000 20.000 20.000 20.000 20.000",
    "Other 58.200 58.200 58.200 3.000 3.000 0.000 0.000",
    "Dry mass 480.343 447.383 426.683 371.483 371.483 368.483 368.483",
    "Payload 110.000 110.000 110.000 110.000 110.000 110.000 0.000",
    "Propellant 810.763 810.763 781.635 458.398 450.743 54.880 14.000",
    "Total 1,401.106 1,368.146 1,318.318 939.881 932.226 533.363 382.483",
    "Burned 0.000 29.128 323.237 7.655 395.863 40.880",
    "Released 32.960 20.700 55.200 0.000 3.000 110.000",
  ]
  tab.type("It leaves after", "Stays aboard")
  expect tab.texts(css("{under("At the end")} .total")) == ["368.483", "492.483"]
}

fn lines_matching(tab: BrowserTab, filter: Str) -> List<List<Int>> {
  count = tab.count(css(".sheet tr[aria-rowindex]")) - 1
  List
    .filled_by(count, at => masses(tab, "{grid_line(at + 1)}{filter}"))
    .filter(line => not line.is_empty())
}

fn read_tank_lines(tab: BrowserTab) -> List<List<Int>> { lines_matching(tab, ":has(.in-tank)") }

// All the lines but the tanks'. With no phases, Burned and Released have no figures.
fn read_lines(tab: BrowserTab) -> List<List<Int>> {
  lines = lines_matching(tab, ":not(:has(.in-tank))")
  if lines[0].size == 1 { lines + [[], []] } else { lines }
}

test "on other landers too, the columns add up, follow on and agree with Burns" {
  tab = open_with(each(OddLander.all))
  launched = masses(tab, ".dry-sum")[2]
  tab.click("Mass by phase")
  (lines, tanks) = (read_lines(tab), read_tank_lines(tab))
  subsystems = lines[..lines.size - 6]
  [.., dry, payload, propellant, total, burned, released] = lines else panic("it has six sums")
  expect dry[0] == launched and total.size == burned.size + 1
  for at in 0..total.size {
    expect subsystems.sum(line => line[at]) == dry[at]
    expect dry[at] + payload[at] + propellant[at] == total[at]
    expect tanks.is_empty() or tanks.sum(line => line[at]) == propellant[at]
    if at > 0 {
      expect total[at - 1] - burned[at - 1] - released[at - 1] == total[at]
    }
  }

  tab.click("Burns")
  expect column_masses(tab, "At ignition") == total[..burned.size]
  expect column_masses(tab, "Burned") == burned
  if tanks.is_empty() { expect column_masses(tab, "Left in tank") == propellant[1..] }

  expect column_masses(tab, "Then released") == released
}

test "each tank has a line, and Left in tank is the phase's own tank" {
  tab = open_with(:staged, sheet: "Mass by phase")
  expect tab.texts(css(".sheet tr[aria-rowindex]"))[4..] == [
    "Propellant 209.146 127.205 116.896 2.000 2.000",
    "Main tank 196.837 114.896 114.896 0.000 0.000",
    "Total 10.309 10.309 0.000 0.000 0.000",
    "Spare 2.000 2.000 2.000 2.000 2.000",
    "Total 354.146 272.205 251.896 137.000 137.000",
    "Burned 81.941 8.809 107.896 0.000",
    "Released 0.000 11.500 7.000 0.000",
  ]
  tab.click("Burns")
  expect column_masses(tab, "Left in tank") == [114_896, 1500, 7000, 0]
}

test "the last column has nothing that left after the last burn" {
  tab = open_with(:round_trip, sheet: "Mass by phase")

  // It's the entry capsule and the payload. Each tank has taken its unusable propellant with it.
  expect column_masses(tab, "At the end")
    == [0, 0, 0, 0, 41_200, 0, 41_200, 20_000, 0, 0, 0, 61_200]
  expect read_tank_lines(tab).map(line => (line[2], line[3])) == [(916_902, 0), (288_397, 288_397)]
}
