import test_tabs { BrowserTab, css, open_tab }
import ../testing/acting {
  add_list, add_tank, enter, enter_cell, finish_cell, paste_cells, refusal_of, remove_line,
  set_quantity, set_release,
}
import ../testing/odd_landers { open_with }
import ../testing/opening { open_sheet, start_new }
import ../testing/reading {
  cell, column_texts, example_headlines, headlines, limit_note, line_text, round_trip_headlines,
  toasts_text,
}

with test_tabs

fn phase_count(tab: BrowserTab) -> Size { tab.count(css(".sheet tbody tr[aria-rowindex]")) }

test "every phase shows its propellant" {
  tab = open_sheet("Burns")
  expect [1, 2, 3, 4, 5, 6].map(line => line_text(tab, line)) == [
    "Separation 0.0 318.0 Main tank 1.0000 1,401.106 0.000 810.763 32.960",
    "Course trims 60.0 290.0 Main tank 1.0218 1,368.146 29.128 781.635 20.700",
    "Orbit capture 860.0 318.0 Main tank 1.3248 1,318.318 323.237 458.398 55.200",
    "Deorbit 25.0 318.0 Main tank 1.0082 939.881 7.655 450.743 0.000",
    "Braking 1690.0 318.0 Main tank 1.7380 932.226 395.863 54.880 3.000",
    "Touchdown 230.0 300.0 Main tank 1.0830 533.363 40.880 14.000 110.000",
  ]
}

test "a longer burn costs payload, and a better engine wins it back" {
  tab = open_sheet("Burns")
  enter_cell(tab, 5, "Δv, m/s", "1800")
  expect headlines(tab) == ["129.634 kg", "42.631 kg", "52.288 kg"]
  enter_cell(tab, 5, "Isp, s", "340")
  expect headlines(tab) == ["149.627 kg", "91.927 kg", "101.584 kg"]
}

test "the reserve and the unusable propellant count against the tank" {
  tab = open_sheet("Burns")
  enter(tab, "Δv reserve", "26")
  expect tab.is_visible("The reserve must be from 0 to 25%.") and tab.is_disabled("Undo")
  enter(tab, "Δv reserve", "0")
  expect headlines(tab)[1] == "112.998 kg"
  enter(tab, "Unusable propellant", "0")
  expect headlines(tab)[1] == "148.302 kg"
}

test "a phase moves with what it releases, and the buttons follow it" {
  tab = open_sheet("Burns")
  expect tab.is_disabled("Earlier")
  tab.click(cell(3, "Phase"))
  tab.click("Earlier")
  expect headlines(tab)[0] == "146.441 kg"
  tab.click("Later")
  expect headlines(tab) == example_headlines
}

test "the buttons follow a phase even if it hasn't been clicked" {
  tab = open_sheet("Burns")
  for _ in 0..2 { tab.click("Later") }
  expect tab.texts(cell(3, "Phase")) == ["Separation"]
}

test "Touchdown can't be removed while the payload leaves after it, even with none booked" {
  refusal = "Touchdown can't be removed while Customer payload leaves after it. "
    + "Give it another phase, or let it stay aboard, first."
  tab = open_sheet("Burns")
  expect refusal_of(tab, 6) == refusal
  expect headlines(tab) == example_headlines and phase_count(tab) == 6 and tab.is_disabled("Undo")
  enter(tab, "Booked payload", "0")
  expect refusal_of(tab, 6) == refusal
  expect phase_count(tab) == 6 and tab.value("It leaves after") == "Touchdown"
}

test "Touchdown is removed once the payload leaves after Braking" {
  tab = open_sheet("Burns")
  tab.type("It leaves after", "Braking")
  expect headlines(tab) == ["160.823 kg", "110.898 kg", "120.555 kg"]
  expect refusal_of(tab, 6) == ""
  expect headlines(tab) == ["192.572 kg", "186.207 kg", "195.864 kg"] and phase_count(tab) == 5
}

test "Separation can't be removed while the launch adapter leaves after it, even with none of those" {
  refusal = "Separation can't be removed while Launch adapter leaves after it."
  tab = open_sheet("Burns")
  expect refusal_of(tab, 1).starts_with(refusal)
  expect headlines(tab) == example_headlines and phase_count(tab) == 6 and tab.is_disabled("Undo")
  set_quantity(tab, "Launch adapter", "0")
  expect refusal_of(tab, 1).starts_with(refusal)
  expect line_text(tab, 1).ends_with(" 0.000") and phase_count(tab) == 6
  set_quantity(tab, "Launch adapter", "1")
  set_release(tab, "Launch adapter", "Course trims")
  remove_line(tab, 1)
  expect headlines(tab) == ["148.217 kg", "88.520 kg", "98.177 kg"]
}

test "a phase that nothing leaves after is removed, until another tab gives it a release" {
  tab = open_sheet("Burns")
  remove_line(tab, 4)
  expect headlines(tab) == ["152.878 kg", "99.599 kg", "109.256 kg"]
  tab.click("Undo")
  expect headlines(tab) == example_headlines

  tab.click(cell(4, "Phase"))
  set_release(open_sheet("Burns"), "Drop camera", "Deorbit")
  tab.click("Remove")
  expect tab.has_text(css(".toasts"), "Deorbit can't be removed while Drop camera leaves after it.")
  expect phase_count(tab) == 6
}

test "a refusal names three things, with the payload first and then tanks, and counts the rest" {
  tab = open_sheet("Burns")
  start_new(tab, "Example: round trip")
  expect refusal_of(tab, 3)
    == "Landing can't be removed while Descent stage, Descent stage frame, Landing leg and 4 more "
      + "leave after it. Give them another phase, or let them stay aboard, first."
  expect headlines(tab) == round_trip_headlines
  tab.type("It leaves after", "Landing")
  expect refusal_of(tab, 3)
    .contains("while Customer payload, Descent stage, Descent stage frame and 5 more leave")
}

test "a refusal tells namesake phases apart, as the choices under Leaves after do" {
  tab = open_sheet("Burns")
  enter_cell(tab, 6, "Phase", "Braking")
  expect refusal_of(tab, 5).starts_with("5. Braking can't be removed while Drop camera leaves")
}

test "the only phase is removed only once the payload stays aboard" {
  tab = open_tab("/")
  start_new(tab, "Empty lander")
  add_list(tab, "Frame, Structure, Layout, , 1, 200\nEngine, Propulsion, Layout, , 1, 200")
  tab.click("Burns")
  tab.click("Add phase")
  finish_cell(tab, "Descent")
  enter_cell(tab, 1, "Δv, m/s", "1800")
  for (field, text) in [
    ("Tank size", "600"),
    ("Launch limit", "1300"),
    ("Δv reserve", "2"),
    ("Unusable propellant", "10"),
    ("Booked payload", "50"),
  ] {
    enter(tab, field, text)
  }

  tab.type("It leaves after", "Descent")
  expect refusal_of(tab, 1).starts_with("Descent can't be removed while Customer payload leaves")
  expect headlines(tab) == ["240.653 kg", "158.762 kg", "348.762 kg"]
  tab.type("It leaves after", "Stays aboard")
  remove_line(tab, 1)
  expect headlines(tab) == ["830.000 kg", "590.000 kg", "780.000 kg"]
}

test "removing a phase doesn't put released hardware back on later burns" {
  tab = open_sheet("Burns")
  set_release(tab, "Relay satellite", "Course trims")
  remove_line(tab, 3)
  expect line_text(tab, 3) == "Deorbit 25.0 318.0 Main tank 1.0082 939.881 7.655 450.743 0.000"
  expect headlines(tab)[0] == "331.326 kg"
}

test "every phase can be removed once everything stays aboard, and a new one added" {
  set_time_limit(120s)
  tab = open_sheet("Burns")
  tab.type("It leaves after", "Stays aboard")
  for part in ["Launch adapter", "Cruise solar wing", "Relay satellite", "Drop camera"] {
    set_release(tab, part, "Stays aboard")
  }

  for _ in 0..6 { tab.click("Remove") }
  expect headlines(tab) == ["1,005.657 kg", "886.000 kg", "895.657 kg"]
  tab.click("Add phase")
  for key in ["shift+h", "o", "p"] { tab.press(key) }
  tab.press("enter")
  expect line_text(tab, 1) == "Hop 0.0 310.0 Main tank 1.0000 604.343 0.000 14.000 0.000"
}

test "a half-typed cell is kept when another grid is opened" {
  tab = open_sheet("Burns")
  tab.double_click(cell(5, "Δv, m/s"))
  tab.type(css(".sheet input"), "1800")
  tab.click("Parts")
  expect headlines(tab)[0] == "129.634 kg"
}

test "an open cell doesn't undo what another tab does to its phase" {
  (tab, other) = (open_sheet("Burns"), open_sheet("Burns"))
  tab.double_click(cell(5, "Δv, m/s"))
  enter_cell(other, 5, "Isp, s", "340")
  finish_cell(tab, "1800")
  expect headlines(tab) == ["149.627 kg", "91.927 kg", "101.584 kg"]
  expect headlines(other) == headlines(tab)
}

test "an engine with no efficiency is refused, and a hopeless burn is off the scale" {
  tab = open_sheet("Burns")
  enter_cell(tab, 5, "Isp, s", "0")
  expect tab.has_text(css(".workbook"), "from 50 to 10,000 s")
  tab.press("escape")
  enter_cell(tab, 5, "Isp, s", "50")
  enter_cell(tab, 5, "Δv, m/s", "8000")
  expect headlines(tab) == ["None", "Off the scale", "Off the scale"]
  expect line_text(tab, 1) == "Separation 0.0 318.0 Main tank 1.0000 – – – 32.960"
}

test "a stage's unusable propellant is left in its tank, and then released" {
  expect line_text(open_with(:round_trip, sheet: "Burns"), 3)
    == "Landing 1950.0 320.0 Descent stage 1.8848 1,910.589 896.902 20.000 543.770"
}

test "a two-stage lander is limited by its upper tank, and not by the pool" {
  set_time_limit(120s)
  tab = open_tab("/")
  start_new(tab, "Empty lander")
  tab.click("Burns")
  for at, (name, delta_v, isp) in [("Descent", "2100", "305"), ("Ascent", "1850", "310")] {
    tab.click("Add phase")
    finish_cell(tab, name)
    enter_cell(tab, at + 1, "Δv, m/s", delta_v)
    enter_cell(tab, at + 1, "Isp, s", isp)
  }

  for (field, text) in [
    ("Launch limit", "16400"),
    ("Δv reserve", "2"),
    ("Tank size", "10550"),
    ("Unusable propellant", "150"),
  ] {
    enter(tab, field, text)
  }

  tab.click("Parts")
  add_list(tab, "Base, Other, Weighed, Descent, 1, 2030\nCabin, Other, Weighed, , 1, 2400")
  expect headlines(tab) == ["398.141 kg", "1,117.599 kg", "2,537.599 kg"]

  tab.click("Tanks")
  add_tank(tab, "Upper")
  tab.click("Burns")
  enter_cell(tab, 2, "Draws on", "Upper")
  tab.click("Tanks")
  tab.click(cell(1, "Tank"))
  paste_cells(tab, "Lower\t8200\t110\tDescent\nUpper\t2350\t40\tStays aboard")
  expect headlines(tab) == ["245.264 kg", "1,100.268 kg", "210.988 kg", "2,731.256 kg"]
  expect limit_note(tab) == "Upper fills up first."
}

test "two burns that are far apart can share a tank" {
  set_time_limit(120s)
  tab = open_sheet("Tanks")
  add_tank(tab, "Hydrazine")
  enter_cell(tab, 2, "Size", "80")
  enter_cell(tab, 2, "Unusable propellant", "2")
  tab.click("Burns")
  for line in [2, 6] { enter_cell(tab, line, "Draws on", "Hydrazine") }
  expect headlines(tab) == ["146.496 kg", "156.384 kg", "7.717 kg", "93.758 kg"]
  expect tab.texts(cell(2, "Left in tank")) == ["43.046"]
  tab.click("Tanks")
  enter_cell(tab, 1, "Leaves after", "Braking")
  expect headlines(tab) == ["147.569 kg", "157.918 kg", "8.937 kg", "96.512 kg"]
  tab.click("Burns")
  expect tab.texts(cell(5, "Then released")) == ["17.000"]
}

fn is_refused(tab: BrowserTab, phase: Str, tank: Str) -> Bool {
  toasts_text(tab)
      == "{phase} would draw on {tank} after that tank has left. Only a phase with no Δv may do that."
    and headlines(tab) == round_trip_headlines
}

test "a burn can't draw on a tank that has left" {
  tab = open_with(:round_trip, sheet: "Burns")
  enter_cell(tab, 4, "Draws on", "Descent stage")
  expect is_refused(tab, "Ascent", "Descent stage") and tab.is_disabled("Undo")
  expect tab.texts(cell(4, "Draws on")) == ["Ascent stage"]
}

test "a phase can't move so that a burn comes after its tank has left" {
  (line, button) = each((3, "Earlier"), (2, "Later"))
  tab = open_with(:round_trip, sheet: "Burns")
  tab.click(cell(line, "Phase"))
  tab.click(button)
  expect is_refused(tab, "Orbit capture", "Descent stage") and tab.is_disabled("Undo")
}

test "a new phase takes the last one's tank, and can't be given a Δv if that has left" {
  tab = open_with(:round_trip, sheet: "Burns")
  tab.click("Add phase")
  finish_cell(tab, "Entry")
  expect line_text(tab, 6) == "Entry 0.0 310.0 Ascent stage 1.0000 61.200 0.000 0.000 0.000"
  expect headlines(tab) == round_trip_headlines
  enter_cell(tab, 6, "Δv, m/s", "10")
  expect is_refused(tab, "Entry", "Ascent stage")

  // The last step is still the one that named it.
  tab.click("Undo")
  expect tab.texts(cell(6, "Phase")) == ["New phase"]
}

test "a paste is judged by where it ends, and a refused one names its first stranded phase" {
  tab = open_with(:round_trip, sheet: "Burns")
  tab.click(cell(3, "Draws on"))
  paste_cells(tab, "Ascent stage\nDescent stage\nDescent stage")
  expect is_refused(tab, "Ascent", "Descent stage") and tab.is_disabled("Undo")
  expect not tab.has_text(css(".workbook"), "Changed")
  tab.click(cell(4, "Δv, m/s"))
  paste_cells(tab, "0\t310\tDescent stage")
  expect line_text(tab, 4).starts_with("Ascent 0.0 310.0 Descent stage")
    and tab.has_text(css(".workbook"), "Changed")
}

test "a phase's tank can't be cleared" {
  tab = open_with(:round_trip, sheet: "Burns")
  tab.click(cell(1, "Draws on"))
  tab.press("delete")
  expect toasts_text(tab) == "Every phase has to name a tank, even one with no Δv."
  expect tab.texts(cell(1, "Draws on")) == ["Descent stage"] and tab.is_disabled("Undo")
}

test "a choice of tank goes by what another tab has just done to it" {
  (column, text, refusal) = each(
    ("Leaves after", "Ascent", "Return would draw on Descent stage after that tank has left."),
    ("Tank", "Base", "That tank has been renamed or removed."),
  )

  tab = open_with(:round_trip, sheet: "Burns")
  other = open_sheet("Tanks")
  enter_cell(other, 1, "Leaves after", "Stays aboard")
  tab.double_click(cell(5, "Draws on"))
  enter_cell(other, 1, column, text)
  finish_cell(tab, "Descent stage")
  expect toasts_text(tab).starts_with(refusal)
    and tab.texts(cell(5, "Draws on")) == ["Ascent stage"]
}

test "namesake tanks aren't mixed up" {
  tab = open_with(:round_trip, sheet: "Tanks")
  enter_cell(tab, 1, "Tank", "ascent stage")
  tab.click("Burns")
  enter_cell(tab, 2, "Draws on", "2. Ascent stage")
  expect column_texts(tab, "Draws on")[..3]
    == ["1. ascent stage", "2. Ascent stage", "1. ascent stage"]
}
