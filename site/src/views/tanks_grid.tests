import test_tabs
import ../testing/acting { add_tank, enter, enter_cell, finish_cell, paste_cells, refusal_of }
import ../testing/odd_landers { open_with }
import ../testing/opening { open_sheet }
import ../testing/reading {
  cell, column_texts, example_headlines, headlines, limit_note, line_text, round_trip_headlines,
  toasts_text,
}

with test_tabs

test "every tank shows its load and its margin" {
  tab = open_with(:round_trip, sheet: "Tanks")
  expect [1, 2].map(line => line_text(tab, line)) == [
    "Descent stage 1,700.000 20.000 Landing 1,582.843 117.157",
    "Ascent stage 310.000 4.000 Return 288.397 21.603",
  ]
}

test "the only tank is the one that Tank size sets, and can't be removed" {
  tab = open_sheet("Tanks")
  expect refusal_of(tab, 1) == "Main tank can't be removed, since it's the only tank."
  expect tab.is_disabled("Undo")
  enter(tab, "Tank size", "800")
  expect line_text(tab, 1) == "Main tank 800.000 14.000 Stays aboard 810.763 −10.763"
}

test "a new tank is empty, stays aboard and limits nothing" {
  tab = open_sheet("Tanks")
  add_tank(tab, "Hydrazine")
  expect line_text(tab, 2) == "Hydrazine 0.000 0.000 Stays aboard 0.000 0.000"
  expect headlines(tab) == ["148.496 kg", "89.237 kg", "0.000 kg", "98.894 kg"]
  expect limit_note(tab) == "The launch limit is reached first."
  tab.reload()
  expect tab.is_visible("Hydrazine margin")
}

test "a tank holds back the phase that it leaves after, until it's removed" {
  set_time_limit(120s)
  with_spare: List<Text> = ["145.840 kg", "87.413 kg", "0.000 kg", "92.070 kg"]
  tab = open_sheet("Tanks")
  add_tank(tab, "Spare")
  for (column, text) in [("Size", "5"), ("Unusable propellant", "5"), ("Leaves after", "Deorbit")] {
    enter_cell(tab, 2, column, text)
  }

  expect headlines(tab) == with_spare
  tab.click("Burns")
  expect refusal_of(tab, 4).starts_with("Deorbit can't be removed while Spare leaves after it.")
  tab.click("Tanks")
  expect refusal_of(tab, 1)
    == "Main tank can't be removed while Separation, Course trims, Orbit capture and 3 more draw on "
      + "it. Give them another tank first."
  expect headlines(tab) == with_spare
  expect refusal_of(tab, 2) == "" and headlines(tab) == example_headlines
  tab.click("Undo")
  expect headlines(tab) == with_spare
    and line_text(tab, 2) == "Spare 5.000 5.000 Deorbit 5.000 0.000"
}

test "a tank can't leave before a burn that draws on it" {
  tab = open_with(:round_trip, sheet: "Tanks")
  enter_cell(tab, 1, "Leaves after", "Orbit capture")
  expect toasts_text(tab)
    .starts_with("Landing would draw on Descent stage after that tank has left.")
  expect headlines(tab) == round_trip_headlines and tab.is_disabled("Undo")
  expect tab.texts(cell(1, "Leaves after")) == ["Landing"]
}

test "a refused paste changes nothing, names the first phase, and isn't reported as a change" {
  tab = open_with(:staged, sheet: "Tanks")
  before = headlines(tab)
  tab.click(cell(1, "Tank"))
  paste_cells(tab, "Big\t500\t1\tCapture\nSmall\t50\t1\tCapture")
  expect toasts_text(tab).starts_with("Trim would draw on Total after")
  expect headlines(tab) == before
    and tab.is_disabled("Undo")
    and not tab.is_visible("Changed 8 cells")
  paste_cells(tab, "Big\t500\t1\tRest\nSmall\t50\t1\tRest")
  expect line_text(tab, 2).starts_with("Small 50.000 1.000 Rest")
    and tab.is_visible("Changed 8 cells")
  tab.click("Undo")
  expect headlines(tab) == before
}

test "clearing a release keeps the tank aboard, with its unusable propellant" {
  tab = open_with(:round_trip, sheet: "Tanks")
  tab.click(cell(2, "Leaves after"))
  tab.press("delete")
  expect line_text(tab, 2) == "Ascent stage 310.000 4.000 Stays aboard 288.397 21.603"
}

test "namesake tanks are numbered, and there can be eight" {
  set_time_limit(120s)
  tab = open_sheet("Tanks")
  for _ in 0..7 {
    tab.click("Add tank")
    tab.press("escape")
  }

  expect column_texts(tab, "Tank")[..3] == ["1. Main tank", "2. New tank", "3. New tank"]
  tab.click("Add tank")
  expect toasts_text(tab) == "A lander can have up to 8 tanks." and headlines(tab).size == 10
  enter(tab, "3. New tank size", "7")
  expect line_text(tab, 3) == "3. New tank 7.000 0.000 Stays aboard 0.000 7.000"
}

test "an open cell doesn't undo what another tab does to its tank" {
  (tab, other) = (open_sheet("Tanks"), open_sheet("Tanks"))
  tab.double_click(cell(1, "Size"))
  enter_cell(other, 1, "Unusable propellant", "0")
  finish_cell(tab, "950")
  expect line_text(tab, 1).starts_with("Main tank 950.000 0.000 Stays aboard")
  expect line_text(other, 1) == line_text(tab, 1)
}

test "a tank can't be removed while even one phase draws on it" {
  tab = open_sheet("Tanks")
  add_tank(tab, "Aux")
  enter_cell(tab, 2, "Size", "50")
  tab.click("Burns")
  enter_cell(tab, 2, "Draws on", "Aux")
  expect headlines(tab) == ["148.496 kg", "118.365 kg", "20.872 kg", "98.894 kg"]
  tab.click("Tanks")
  expect refusal_of(tab, 2)
    == "Aux can't be removed while Course trims draws on it. Give that phase another tank first."
}
