import test_tabs { BrowserTab, css, open_tab }
import ../rules/lander { Phase }
import ../rules/tanks { Tank }
import ../testing/acting { add_list, enter_cell, finish_cell, paste_cells }
import ../testing/odd_landers { largest_lander, open_with }
import ../testing/opening { open_lander }
import ../testing/reading {
  cell, example_headlines, headlines, line_text, masses, subtotal_lines, under,
}

with test_tabs

fn dry_sum(tab: BrowserTab) -> Text { tab.texts(css(".dry-sum")).join("") }

test "each line, its subtotal and the whole are shown to the gram" {
  tab = open_tab("/")
  expect [1, 2, 3, 4].map(line => line_text(tab, line)) == [
    "Structure 3 12.960 161.360",
    "Primary structure Structure Detailed +8% Stays aboard 1 78.000 6.240 84.240 216.41",
    "Landing leg Structure Layout +15% Stays aboard 4 9.600 5.760 44.160 113.44",
    "Launch adapter Structure Existing +3% Separation 1 32.000 0.960 32.960 32.96",
  ]
  expect dry_sum(tab) == "434.340 kg as typed + 46.003 kg of growth = 480.343 kg dry"
  tab.type("Subtotals", "By maturity")
  expect line_text(tab, 1) == "Estimated 3 9.850 49.250"
}

test "the drawn subtotals add up to the whole, however they're grouped" {
  tab = open_tab("/")
  tab.resize(1440, 2400)
  for (grouping, dry_masses) in [
    ("By subsystem", "161.360 139.510 44.184 34.680 14.375 8.034 20.000 58.200"),
    ("By maturity", "49.250 175.835 149.904 72.574 32.780"),
    ("By release", "3.000 20.700 55.200 32.960 368.483"),
  ] {
    tab.type("Subtotals", grouping)
    expect tab.texts(css("{subtotal_lines} {under("Dry mass")}")).join(" ") == dry_masses
    expect masses(tab, "{subtotal_lines} {under("Growth")}").sum() == masses(tab, ".dry-sum")[1]
    expect masses(tab, "{subtotal_lines} {under("Dry mass")}").sum() == masses(tab, ".dry-sum")[2]
  }
}

test "subtotals by release cover the rows that are found, and keep namesake phases apart" {
  tab = open_tab("/")
  tab.type("Subtotals", "By release")
  tab.type("Search parts", "layout")
  expect tab.texts(css(subtotal_lines)) == [
    "Course trims 1 2.700 20.700",
    "Orbit capture 1 7.200 55.200",
    "Stays aboard 3 13.035 99.935",
  ]
  rename_phase(tab, 3, "Course trims")
  expect tab.texts(css(subtotal_lines)) == [
    "2. Course trims 1 2.700 20.700",
    "3. Course trims 1 7.200 55.200",
    "Stays aboard 3 13.035 99.935",
  ]
}

test "a heavier part eats every margin, and entering it again adds no more growth" {
  tab = open_tab("/")
  for _ in 0..2 {
    enter_cell(tab, 3, "Each, kg", "12")
    expect headlines(tab) == ["137.456 kg", "71.916 kg", "70.533 kg"]
  }
}

test "a new maturity replaces the allowance" {
  tab = open_tab("/")
  enter_cell(tab, 3, "Maturity", "Estimated")
  expect dry_sum(tab) == "434.340 kg as typed + 49.843 kg of growth = 484.183 kg dry"
  enter_cell(tab, 3, "Maturity", "Layout")
  expect headlines(tab) == example_headlines
}

test "a part or the payload costs more the longer it's kept" {
  tab = open_tab("/")
  tab.type("Search parts", "relay")
  enter_cell(tab, 2, "Leaves after", "Braking")
  expect headlines(tab) == ["126.614 kg", "33.023 kg", "42.680 kg"]
  tab.click("Undo")
  tab.type("It leaves after", "Orbit capture")
  expect headlines(tab)[0] == "281.813 kg"
}

fn rename_phase(tab: BrowserTab, line: Int, name: Str) {
  tab.click("Burns")
  enter_cell(tab, line, "Phase", name)
  tab.click("Parts")
}

test "a part keeps its phase when it's edited after that has been renamed" {
  tab = open_tab("/")
  rename_phase(tab, 1, "Spring-off")
  enter_cell(tab, 4, "Each, kg", "40")
  expect line_text(tab, 4)
    == "Launch adapter Structure Existing +3% Spring-off 1 40.000 1.200 41.200 41.20"
  enter_cell(tab, 3, "Leaves after", "Spring-off")
  expect line_text(tab, 3)
    == "Landing leg Structure Layout +15% Spring-off 4 9.600 5.760 44.160 44.16"
}

test "phases that share a name aren't mixed up, for a part or for the payload" {
  tab = open_tab("/")
  rename_phase(tab, 1, "Orbit capture")
  expect tab.value("It leaves after") == "6. Touchdown"
  tab.type("Search parts", "relay")
  enter_cell(tab, 2, "Part", "Relay")
  expect tab.texts(cell(2, "Leaves after")) == ["3. Orbit capture"]
    and headlines(tab) == example_headlines
  enter_cell(tab, 2, "Leaves after", "1. Orbit capture")
  expect line_text(tab, 2) == "Relay Other Layout +15% 1. Orbit capture 1 48.000 7.200 55.200 55.20"
  enter_cell(tab, 2, "Leaves after", "3. Orbit capture")
  expect headlines(tab) == example_headlines
  tab.type("It leaves after", "3. Orbit capture")
  expect headlines(tab)[0] == "281.813 kg"
}

test "phases whose names differ only in their spaces can be told apart" {
  tab = open_tab("/")
  rename_phase(tab, 1, "Orbit  capture")
  expect tab.texts(css("#capacity option"))[..3]
    == ["1. Orbit capture", "2. Course trims", "3. Orbit capture"]
}

test "a phase that's called “Stays aboard” still releases its parts" {
  tab = open_tab("/")
  rename_phase(tab, 1, "Stays aboard")
  enter_cell(tab, 4, "Part", "Adapter")
  expect tab.texts(cell(4, "Leaves after")) == ["1. Stays aboard"]
    and headlines(tab) == example_headlines
}

test "a pasted phase has to exist, and only a cleared one means that the part stays aboard" {
  tab = open_tab("/")
  tab.click(cell(4, "Leaves after"))
  paste_cells(tab, "Ascent")
  expect tab.texts(cell(4, "Leaves after")) == ["Separation"] and tab.is_disabled("Undo")
  tab.press("delete")
  expect line_text(tab, 4)
    == "Launch adapter Structure Existing +3% Stays aboard 1 32.000 0.960 32.960 84.67"
}

test "an open cell doesn't undo what another tab does to its part, or to that part's phase" {
  (tab, other) = (open_tab("/"), open_tab("/"))
  tab.double_click(cell(4, "Each, kg"))
  rename_phase(other, 1, "Spring-off")
  enter_cell(other, 4, "Qty", "2")
  finish_cell(tab, "40")
  expect line_text(tab, 4)
    == "Launch adapter Structure Existing +3% Spring-off 2 40.000 2.400 82.400 82.40"
  expect line_text(other, 4) == line_text(tab, 4)
}

test "choosing a phase that another tab has just renamed is refused" {
  (tab, other) = (open_tab("/"), open_tab("/"))
  tab.double_click(cell(4, "Leaves after"))
  rename_phase(other, 5, "Slowing")
  finish_cell(tab, "Braking")
  expect tab.texts(cell(4, "Leaves after")) == ["Separation"]
    and headlines(tab) == example_headlines
  expect tab.is_visible("That phase has been renamed or removed.")
  expect not tab.has_text(css(".workbook"), "Changed")
}

test "a cell that isn't valid changes nothing" {
  tab = open_tab("/")
  for (column, text) in [
    ("Each, kg", "-1"), ("Each, kg", "heavy"), ("Each, kg", "0.0001"), ("Qty", "1.5"),
    ("Part", " "),
  ] {
    enter_cell(tab, 3, column, text)
    expect tab.count(css(".sheet [aria-invalid=true]")) == 1
    tab.press("escape")
    expect tab.is_disabled("Undo")
  }
}

test "a pasted block is one step, and a bad one is refused whole" {
  tab = open_tab("/")
  tab.click(cell(2, "Qty"))
  paste_cells(tab, "1\t100\n3\tx")
  expect tab.is_disabled("Undo")
  paste_cells(tab, "1\t100\n3\t10")
  expect line_text(tab, 1) == "Structure 3 13.460 175.460"
  tab.press("control+z")
  expect headlines(tab) == example_headlines
}

test "every cell of a pasted row is kept" {
  tab = open_tab("/")
  tab.type("Subtotals", "No subtotals")
  tab.click(cell(1, "Part"))
  paste_cells(tab, "Latch\tMechanisms\tEstimated\tSeparation\t3\t2")
  expect line_text(tab, 1) == "Latch Mechanisms Estimated +25% Separation 3 2.000 1.500 7.500 7.50"
}

test "a new part is ready to be named, even during a search" {
  tab = open_tab("/")
  tab.type("Search parts", "relay")
  tab.click("Add part")
  expect tab.is_focused(css(".sheet input:not([type=checkbox])"))
  tab.type(css(".sheet input:not([type=checkbox])"), "Ladder")
  tab.press("enter")
  enter_cell(tab, 5, "Each, kg", "4")
  expect line_text(tab, 5)
    == "Ladder Structure Estimated +25% Stays aboard 1 4.000 1.000 5.000 12.84"
}

test "ticked parts are removed together, and Undo brings them back" {
  tab = open_tab("/")
  tab.click("Select Landing leg")
  tab.click("Remove 1 part")
  expect line_text(tab, 1) == "Structure 2 7.200 117.200"
  tab.click("Select all rows shown")
  tab.click("Remove 15 parts")
  expect tab.is_visible("There are no parts yet. Add one to begin.")
  for _ in 0..2 { tab.click("Undo") }
  expect headlines(tab) == example_headlines
}

test "a line's true cost is the launch margin that removing it frees" {
  tab = open_with(:shuffled)
  tab.type("Subtotals", "No subtotals")
  before = masses(tab, "#launch")[0]
  for at, name in ["Frame", "Bolt", "Cell", "Tank", "Spare"] {
    quoted = tab.texts(cell(at + 1, "True cost"))[0].to_float() else panic("it's on the scale")
    tab.click("Select {name}")
    tab.click("Remove 1 part")

    // It's drawn to the nearest ten grams.
    freed = masses(tab, "#launch")[0] - before
    expect (quoted * 100.0).round() == F64((freed + 5) / 10)
    tab.click("Undo")
  }
}

test "a row stays under the pointer when the grid is partly below the window" {
  tab = open_tab("/")
  before = tab.bounding_box(cell(3, "Each, kg"))
  tab.double_click(cell(3, "Each, kg"))
  expect tab.bounding_box(cell(3, "Each, kg")).y == before.y
}

test "the largest lander takes its last part, far down the grid, and then no more" {
  set_time_limit(120s)
  hops = List.filled(30, Phase { id: 0, name: "Hop", delta_v: 50 })
  var largest = largest_lander(Part { id: 0, name: "Bolt", unit_mass: 0.101 }, 1999, hops)
  for at in 1..8 {
    tank_id = largest.add_tank(Tank {
      id: 0,
      name: "Tank",
      size: 50,
      unusable: 1,
      leaves_after: largest.phases[at * 4].id,
    })

    for place in at * 4 - 3..=at * 4 {
      largest.replace_phase(Phase { ..largest.phases[place], tank_id })
    }
  }

  tab = open_lander(largest)
  expect tab.texts(css(".dry-sum"))
    == ["201.899 kg as typed + 51.974 kg of growth = 253.873 kg dry"]

  // A list that only partly fits adds nothing, so there's still room for one part.
  add_list(tab, "Nut, Other, Weighed, , 1, 1\nWasher, Other, Weighed, , 1, 1")
  tab.click("Cancel")
  expect tab.has_text(css(".dry-sum"), "= 253.873 kg dry")
  tab.click("Add part")
  expect tab.is_focused(css(".sheet input:not([type=checkbox])"))
  tab.press("escape")
  tab.click("Add part")
  expect tab.is_visible("A lander can have up to 2,000 parts.")
}
