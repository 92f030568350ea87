// Typing into a cell that has a list of choices.
import random
import test_tabs { BrowserTab, css, open_tab }
import ../rules/lander { Lander, Phase }
import ../rules/parts { Part }
import ../rules/tanks { Tank }
import ../rules/units { Name }
import ../testing/acting { add_list, add_tank, enter_cell, paste_cells, paste_list, type_keys }
import ../testing/opening { open_lander, open_sheet, stored_save }
import ../testing/reading { cell, editor, example_headlines, grid_news, headlines }

with test_tabs

test "a typed choice is the one that it spells out, or the only one that begins that way" {
  tab = open_tab("/")
  tab.click(cell(2, "Leaves after"))
  type_keys(tab, "Touchdown", then: ["enter"])
  expect tab.texts(cell(2, "Leaves after")) == ["Touchdown"]
  expect headlines(tab) == ["148.496 kg", "89.237 kg", "98.894 kg"]
  tab.click(cell(2, "Maturity"))
  type_keys(tab, "weighed", then: ["enter"])
  expect tab.texts(cell(2, "Maturity")) == ["Weighed +0%"]
  expect headlines(tab) == ["154.736 kg", "99.028 kg", "114.925 kg"]
  tab.click(cell(2, "Maturity"))
  type_keys(tab, "Ex", then: ["enter"])
  for refused in ["E", "Zebra"] {
    tab.click(cell(2, "Maturity"))
    type_keys(tab, refused, then: ["enter"])
    expect tab.value(editor()) == refused
    expect grid_news(tab) == "Maturity: This isn't one of the choices."
    tab.press("escape")
    expect tab.texts(cell(2, "Maturity")) == ["Existing +3%"]
    expect headlines(tab) == ["152.396 kg", "95.355 kg", "108.912 kg"]
  }
}

test "a choice of two words is typed whole, under Parts or Burns" {
  tab = open_tab("/")
  tab.click(cell(4, "Leaves after"))
  type_keys(tab, "Stays aboard", then: ["enter"])
  expect tab.texts(cell(4, "Leaves after")) == ["Stays aboard"]
  expect headlines(tab) == ["128.366 kg", "37.526 kg", "47.183 kg"]
  tab.click("Undo")
  tab.click("Tanks")
  add_tank(tab, "Aux")
  tab.click("Burns")
  tab.click(cell(2, "Draws on"))
  type_keys(tab, "Main tank", then: ["enter"])
  expect tab.texts(cell(2, "Draws on")) == ["Main tank"]
  expect headlines(tab) == ["148.496 kg", "89.237 kg", "0.000 kg", "98.894 kg"]
}

test "a double click opens the list, where a word that isn't a choice is refused too" {
  tab = open_tab("/")
  tab.double_click(cell(6, "Subsystem"))
  expect tab.count(css(".sheet option")) == 9
  type_keys(tab, "Software", then: ["enter"])
  expect grid_news(tab) == "Subsystem: This isn't one of the choices." and tab.is_disabled("Undo")
}

test "a typed choice can be corrected, and one that's rubbed out doesn't clear the cell" {
  tab = open_tab("/")
  tab.click(cell(4, "Leaves after"))
  type_keys(tab, "T", then: ["backspace", "enter"])
  expect grid_news(tab) == "Leaves after: This isn't one of the choices."
  type_keys(tab, "raking", then: ["home", "b", "enter"])
  expect tab.texts(cell(4, "Leaves after")) == ["Braking"]
}

test "a typed choice that another tab has just renamed is refused" {
  (tab, other) = (open_tab("/"), open_tab("/"))
  tab.click(cell(4, "Leaves after"))
  type_keys(tab, "Bra")
  other.click("Burns")
  enter_cell(other, 5, "Phase", "Slowing")
  type_keys(tab, "king", then: ["enter"])
  expect tab.texts(cell(4, "Leaves after")) == ["Separation"]
  expect tab.is_visible("That phase has been renamed or removed.")
}

test "only a typed choice may be cut short, and not one that's pasted in a cell or a list" {
  tab = open_tab("/")
  tab.click(cell(2, "Maturity"))
  paste_cells(tab, "Wei")
  expect headlines(tab) == example_headlines and tab.is_disabled("Undo")
  paste_cells(tab, "weighed")
  expect headlines(tab) == ["154.736 kg", "99.028 kg", "114.925 kg"]
  tab.click("Undo")

  for (row, unknown) in [
    ("Drill, Mech, Estimated, orbit capture, 1, 8", "Mech"),
    ("Drill, mechanisms, Estimated, orbit  capture, 1, 8", "orbit capture"),
  ] {
    paste_list(tab, row)
    expect tab.has_text(css("dialog"), "Row 1: “{unknown}” isn't one of")
    expect tab.is_disabled("Add to the lander")
    tab.click("Cancel")
  }

  add_list(tab, "Drill, mechanisms, Estimated, orbit capture, 1, 8")
  expect headlines(tab) == ["143.227 kg", "85.700 kg", "85.357 kg"]
}

test "a numbered phase is typed by its number, and not by its name" {
  tab = open_sheet("Burns")
  enter_cell(tab, 4, "Phase", "Braking")
  tab.click("Parts")
  tab.click(cell(2, "Leaves after"))
  type_keys(tab, "Braking", then: ["enter"])
  expect grid_news(tab) == "Leaves after: This isn't one of the choices."
  for key in ["escape", "4", "enter"] { tab.press(key) }
  expect tab.texts(cell(2, "Leaves after")) == ["4. Braking"]
  expect headlines(tab) == ["187.983 kg", "190.676 kg", "200.333 kg"]
}

// Some of its labels begin alike, and some are the whole beginning of an earlier one.
fn open_with_close_labels() -> BrowserTab {
  var lander = Lander("Close labels")
  names: List<Name> = ["Hop 2", "Hop", "Hover", "Stay", "Orbit"]
  for name in names { lander.add_phase(Phase { id: 0, name }) }
  lander.add_tank(Tank { id: 0, name: "Main" })
  lander.add_tank(Tank { id: 0, name: "Aux" })
  lander.add_part(Part { id: 0, name: "Frame" })
  tab = open_lander(lander)
  tab.type("Subtotals", "No subtotals")
  tab
}

// The rule in the owner's words, for labels in plain ASCII.
fn choice_meant(labels: [Text], typed: Str) -> Text? {
  if labels.first_where(label => label.equals_no_case_ascii(typed)) is some(spelled) {
    return spelled
  }

  [only] =
    labels.filter(label => label.lower_ascii().starts_with(typed.lower_ascii())) else return none
  only
}

test "whatever is typed in any list's cell saves the choice that was meant, or is refused" {
  set_time_limit(3m)
  (sheet, column, seed) = each(
    ("Parts", "Subsystem", 88),
    ("Parts", "Maturity", 89),
    ("Parts", "Leaves after", 90),
    ("Burns", "Draws on", 75),
    ("Tanks", "Leaves after", 93),
  )

  tab = open_with_close_labels()
  tab.click(sheet)
  tab.double_click(cell(1, column))
  labels = tab.texts(css(".sheet option"))
  tab.press("escape")

  var rng = random.new(seed)
  for label in labels {
    for text in [label, label.first_bytes(1 + rng.below(3)), "{label.first_bytes(2)}q"] {
      typed = if rng.below(2) == 0 { text.trim().lower_ascii() } else { text.trim().upper_ascii() }
      before = stored_save(tab)
      tab.click(cell(1, column))
      if rng.below(3) == 0 { tab.press("f2") }
      type_keys(tab, typed)
      match rng.below(3) {
        0 => tab.press("enter")
        1 => tab.press("tab")
        else => tab.click("Lander name")
      }

      if choice_meant(labels, typed) is some(meant) {
        expect tab.texts(cell(1, column)).map(shown => "{shown.cut_text(" +").0}") == [meant]
      } else {
        expect grid_news(tab).ends_with("This isn't one of the choices.")
        tab.press_in(editor(), "escape")
        expect stored_save(tab) == before
      }
    }
  }
}
