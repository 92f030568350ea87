// The Split button under Burns.
import test_tabs { BrowserTab, css, open_blank_tab, open_tab }
import ../rules/lander { Lander, Phase }
import ../rules/parts { Part }
import ../rules/tanks { Tank }
import ../samples
import ../testing/acting { add_tank, enter_cell, finish_cell, refusal_of }
import ../testing/odd_landers { largest_lander, open_with }
import ../testing/opening { open_file, open_sheet, store_lander, stored_save }
import ../testing/reading { cell, example_headlines, headlines, toasts_text }

with test_tabs

fn split_line(tab: BrowserTab, line: Int) {
  tab.click(cell(line, "Phase"))
  tab.click("Split")
}

// A phase's name, Δv, Isp and tank.
fn typed(tab: BrowserTab, line: Int) -> Text {
  ["Phase", "Δv, m/s", "Isp, s", "Draws on"]
    .flat_map(column => tab.texts(cell(line, column)))
    .join(" ")
}

fn burned(tab: BrowserTab, line: Int) -> Text { tab.texts(cell(line, "Burned")).join("") }

// The chart has every phase, and the grid only those that are in view.
fn phase_names(tab: BrowserTab) -> List<Text> { tab.texts(css(".chart .phase b")) }

fn phase_at_cursor(tab: BrowserTab) -> Text { tab.texts(css(".workbook .end")).join("") }

test "a phase becomes two halves in its place, which outlast a reload and are in a saved copy" {
  set_time_limit(120s)
  tab = open_sheet("Burns")
  split_line(tab, 4)
  expect phase_at_cursor(tab) == "Deorbit 1"
  tab.click("Save a copy")
  saved = tab.downloads()[0]
  reopened = open_tab("/", browser: "other")
  open_file(reopened, saved.name, saved.body)
  tab.reload()
  for shown in [tab, reopened] {
    shown.click("Burns")
    expect [1, 2, 3, 4, 5, 6, 7].map(line => typed(shown, line)) == [
      "Separation 0.0 318.0 Main tank",
      "Course trims 60.0 290.0 Main tank",
      "Orbit capture 860.0 318.0 Main tank",
      "Deorbit 1 12.5 318.0 Main tank",
      "Deorbit 2 12.5 318.0 Main tank",
      "Braking 1690.0 318.0 Main tank",
      "Touchdown 230.0 300.0 Main tank",
    ]

    expect burned(shown, 4) == "3.835" and burned(shown, 5) == "3.820"
    expect phase_names(shown).size == 7 and headlines(shown) == example_headlines
  }
}

test "the first half gets the odd tenth, and a split is one step for Undo and Redo" {
  tab = open_sheet("Burns")
  enter_cell(tab, 4, "Δv, m/s", "25.1")
  whole = headlines(tab)
  expect whole == ["148.479 kg", "89.196 kg", "98.853 kg"]
  for button in ["Split", "Redo"] {
    if button == "Split" { split_line(tab, 4) } else { tab.click(button) }
    expect typed(tab, 4) == "Deorbit 1 12.6 318.0 Main tank"
    expect typed(tab, 5) == "Deorbit 2 12.5 318.0 Main tank"
    expect headlines(tab) == ["148.479 kg", "89.195 kg", "98.852 kg"]
    expect phase_at_cursor(tab) == "Deorbit 1"
    tab.click("Undo")
    expect typed(tab, 4) == "Deorbit 25.1 318.0 Main tank" and phase_names(tab).size == 6
    expect headlines(tab) == whole and phase_at_cursor(tab) == "Deorbit"
  }
}

test "the cursor is left in the first half, so Split again splits that" {
  tab = open_with(:round_trip, sheet: "Burns")
  split_line(tab, 4)
  expect typed(tab, 4) == "Ascent 1 935.0 310.0 Ascent stage" and burned(tab, 4) == "126.535"
  expect typed(tab, 5) == "Ascent 2 935.0 310.0 Ascent stage" and burned(tab, 5) == "92.463"
  expect headlines(tab) == ["34.092 kg", "117.155 kg", "21.602 kg", "116.817 kg"]
  tab.click("Split")
  expect [4, 5, 6].map(line => typed(tab, line)) == [
    "Ascent 1 1 467.5 310.0 Ascent stage",
    "Ascent 1 2 467.5 310.0 Ascent stage",
    "Ascent 2 935.0 310.0 Ascent stage",
  ]

  expect headlines(tab) == ["34.092 kg", "117.154 kg", "21.601 kg", "116.815 kg"]
}

test "a first half can draw on a tank that leaves after it" {
  set_time_limit(120s)
  tab = open_with(:round_trip, sheet: "Burns")
  split_line(tab, 2)
  expect headlines(tab) == ["34.092 kg", "117.156 kg", "21.603 kg", "116.819 kg"]
  tab.click("Tanks")
  add_tank(tab, "Drop tank")
  enter_cell(tab, 3, "Size", "400")
  enter_cell(tab, 3, "Unusable propellant", "5")
  tab.click("Burns")
  enter_cell(tab, 2, "Draws on", "Drop tank")
  tab.click("Tanks")
  enter_cell(tab, 3, "Leaves after", "Orbit capture 1")
  expect headlines(tab) == ["34.092 kg", "474.973 kg", "21.603 kg", "36.377 kg", "111.013 kg"]
}

test "a phase with no Δv can be split, and a half is numbered if it has a namesake" {
  tab = open_sheet("Burns")
  tab.click("Add phase")
  finish_cell(tab, "Surface")
  split_line(tab, 7)
  expect typed(tab, 7) == "Surface 1 0.0 310.0 Main tank"
  expect typed(tab, 8) == "Surface 2 0.0 310.0 Main tank"
  expect headlines(tab) == example_headlines
  enter_cell(tab, 8, "Phase", "Deorbit 2")
  split_line(tab, 4)
  expect tab.texts(css(".summary option")) == [
    "1. Separation", "2. Course trims", "3. Orbit capture", "4. Deorbit 1", "5. Deorbit 2",
    "6. Braking", "7. Touchdown", "8. Surface 1", "9. Deorbit 2", "Stays aboard",
  ]
}

test "the thirtieth phase can come from a split, and then a split is refused" {
  var long = copy samples.cargo
  for _ in 6..29 { long.add_phase(Phase { id: 0, name: "Coast" }) }
  tab = open_sheet("Burns")
  store_lander(tab, long)
  split_line(tab, 4)
  expect phase_names(tab).size == 30 and toasts_text(tab) == ""
  full = stored_save(tab)
  tab.click("Split")
  expect toasts_text(tab) == "A mission can have up to 30 phases."
  expect stored_save(tab) == full and phase_at_cursor(tab) == "Deorbit 1"
  tab.click("Undo")
  expect phase_names(tab).size == 29 and typed(tab, 4) == "Deorbit 25.0 318.0 Main tank"
  expect tab.is_disabled("Undo")
}

test "a split goes by what another tab has done" {
  (tab, other) = (open_sheet("Burns"), open_sheet("Burns"))
  tab.click(cell(4, "Phase"))
  enter_cell(other, 4, "Δv, m/s", "40")
  tab.click("Split")
  for shown in [tab, other] {
    expect typed(shown, 4) == "Deorbit 1 20.0 318.0 Main tank"
    expect typed(shown, 5) == "Deorbit 2 20.0 318.0 Main tank"
    expect headlines(shown) == ["145.884 kg", "82.979 kg", "92.636 kg"]
  }
}

test "a phase that another tab has moved is split where it is now" {
  (tab, other) = (open_sheet("Burns"), open_sheet("Burns"))
  tab.click(cell(4, "Phase"))
  other.click(cell(4, "Phase"))
  other.click("Earlier")
  tab.click("Split")
  expect phase_names(tab)[2..5] == ["Deorbit 1", "Deorbit 2", "Orbit capture"]
  expect phase_at_cursor(tab) == "Deorbit 1"
}

test "the parts, tank and payload that left after a phase are aboard for both halves" {
  tab = open_with(:round_trip, sheet: "Burns")
  tab.type("It leaves after", "Landing")
  split_line(tab, 3)
  expect tab.value("It leaves after") == "Landing 2"
  expect tab.texts(cell(3, "Then released")) == ["0.000"]
    and tab.texts(cell(4, "Then released")) == ["563.770"]
  expect headlines(tab) == ["96.619 kg", "164.424 kg", "52.263 kg", "194.747 kg"]
  expect refusal_of(tab, 4)
    .starts_with("Landing 2 can't be removed while Customer payload, Descent")
  expect refusal_of(tab, 3) == "" and phase_names(tab)[2] == "Landing 2"
}

test "a half-typed Δv is kept, and then split" {
  tab = open_sheet("Burns")
  tab.double_click(cell(4, "Δv, m/s"))
  tab.type(css(".sheet input"), "40")
  tab.click("Split")
  expect typed(tab, 4) == "Deorbit 1 20.0 318.0 Main tank"
  expect typed(tab, 5) == "Deorbit 2 20.0 318.0 Main tank"
}

test "a cell that's open while another tab splits its phase is saved to the second half" {
  (tab, other) = (open_sheet("Burns"), open_sheet("Burns"))
  tab.double_click(cell(4, "Isp, s"))
  split_line(other, 4)
  finish_cell(tab, "300")
  expect typed(other, 4) == "Deorbit 1 12.5 318.0 Main tank"
  expect typed(other, 5) == "Deorbit 2 12.5 300.0 Main tank"
}

test "the largest lander's last phase is split, far down the grid" {
  set_time_limit(120s)
  hops = List.filled(29, Phase { id: 0, name: "Hop", delta_v: 50.1 })
  var largest = largest_lander(Part { id: 0, name: "Bolt", unit_mass: 0.101 }, 2000, hops)
  for _ in 1..8 {
    largest.add_tank(Tank { id: 0, name: "Tank", leaves_after: largest.phases[28].id })
  }

  tab = open_sheet("Burns")
  store_lander(tab, largest)
  tab.click(cell(1, "Phase"))
  tab.press("control+down")
  tab.click("Split")
  expect typed(tab, 29) == "Hop 1 25.1 310.0 1. Main tank" and phase_at_cursor(tab) == "Hop 1"

  // It releases 68 bolts of 127 g each.
  expect typed(tab, 30) == "Hop 2 25.0 310.0 1. Main tank"
    and tab.texts(cell(30, "Then released")) == ["8.636"]
}

test "a Δv that was turned down isn't left open on a half" {
  tab = open_sheet("Burns")
  enter_cell(tab, 4, "Δv, m/s", "9000")
  tab.click("Split")
  expect tab.count(css(".sheet input")) == 0 and phase_at_cursor(tab) == "Deorbit 1"
  expect typed(tab, 5) == "Deorbit 2 12.5 318.0 Main tank"
}

test "a phase is split by a tap on a phone, where the buttons share a line" {
  tab = open_blank_tab()
  tab.add_touch_screen()
  tab.resize(each(320, 390), 800)
  tab.visit("/")
  tab.tap("Burns")
  tab.tap(cell(4, "Phase"))
  for _ in 0..2 { tab.tap("Split") }
  expect phase_names(tab)[3..6] == ["Deorbit 1 1", "Deorbit 1 2", "Deorbit 2"]
  expect tab.bounding_box("Remove").y == tab.bounding_box("Earlier").y
  expect not tab.overflows_horizontally(css("html"))
}
