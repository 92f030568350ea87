// The keys that end an entry and move the cursor, in every grid.
import test_tabs { BrowserTab, css, open_tab, wait }
import ../testing/acting { add_list, type_keys }
import ../testing/odd_landers { open_with }
import ../testing/opening { open_sheet, stored_save }
import ../testing/reading {
  cell, columns_of, cursor_place, editor, grid_news, headlines, line_text, toasts_text,
}

with test_tabs

test "Down keeps a typed entry, and the next goes in the row below" {
  tab = open_tab("/")
  tab.resize(1280, 1400)
  tab.click(cell(14, "Each, kg"))
  type_keys(tab, "4.2", then: ["down"])
  type_keys(tab, "35", then: ["enter"])
  expect tab.texts(cell(14, "Each, kg")) == ["4.200"]
    and tab.texts(cell(15, "Each, kg")) == ["35.000"]
  expect headlines(tab) == ["131.026 kg", "61.829 kg", "54.016 kg"]
}

test "Right keeps an entry that was begun by typing, but after F2 the arrows move in the text" {
  tab = open_tab("/")
  tab.resize(1280, 1400)
  tab.click(cell(14, "Qty"))
  type_keys(tab, "3", then: ["right"])
  type_keys(tab, "4", then: ["enter"])
  expect tab.texts(cell(14, "Qty")) == ["3"] and tab.texts(cell(14, "Each, kg")) == ["4.000"]
  expect headlines(tab) == ["144.926 kg", "83.635 kg", "89.722 kg"]
  for _ in 0..2 { tab.click("Undo") }
  tab.click(cell(14, "Each, kg"))
  for key in ["f2", "end", "left", "left", "backspace", "5", "enter"] { tab.press(key) }
  expect tab.texts(cell(14, "Each, kg")) == ["4.515"]
  expect headlines(tab) == ["147.896 kg", "88.296 kg", "97.353 kg"]
}

test "at a grid's edge, an arrow keeps the entry and the cursor stays" {
  tab = open_sheet("Burns")
  tab.click(cell(1, "Δv, m/s"))
  type_keys(tab, "5", then: ["up"])
  expect tab.texts(cell(1, "Δv, m/s")) == ["5.0"] and cursor_place(tab) == (1, "Δv, m/s")
  type_keys(tab, "7", then: ["enter"])
  expect tab.texts(cell(1, "Δv, m/s")) == ["7.0"]
  tab.click(cell(4, "Phase"))
  type_keys(tab, "Dip", then: ["left", "right"])
  type_keys(tab, "20", then: ["enter"])
  expect line_text(tab, 4).starts_with("Dip 20.0 ")
  expect headlines(tab) == ["148.032 kg", "88.109 kg", "97.766 kg"]
}

test "a tank is filled in with Right, ending with a typed choice" {
  tab = open_sheet("Tanks")
  tab.click(cell(1, "Size"))
  for text in ["800", "10"] { type_keys(tab, text, then: ["right"]) }
  type_keys(tab, "to", then: ["enter"])
  expect line_text(tab, 1) == "Main tank 800.000 10.000 Touchdown 800.486 −0.486"
  expect headlines(tab) == ["109.690 kg", "−0.486 kg", "109.171 kg"]
}

test "an arrow leaves an entry that isn't valid open, with its message" {
  tab = open_tab("/")
  for (column, text, message) in [
    ("Each, kg", "-1", "must be from 0 to 1,000,000 kg"),
    ("Maturity", "E", "This isn't one of the choices."),
  ] {
    for key in ["up", "down", "left", "right"] {
      tab.click(cell(3, column))
      type_keys(tab, text, then: [key])
      expect grid_news(tab).contains(message)
      expect tab.is_focused(editor()) and tab.value(editor()) == text
      tab.press("escape")
    }
  }

  expect tab.is_disabled("Undo")
}

test "in an opened list Up and Down choose, and after a typed choice they move" {
  tab = open_tab("/")
  tab.double_click(cell(2, "Maturity"))
  for key in ["down", "down", "up"] { tab.press(key) }
  expect tab.count(css(".sheet select")) == 1
  tab.press("enter")
  type_keys(tab, "w", then: ["down"])
  type_keys(tab, "l", then: ["right"])
  type_keys(tab, "b", then: ["up"])
  expect [2, 3, 4].flat_map(line => tab.texts(cell(line, "Maturity")))
    == ["Existing +3%", "Weighed +0%", "Layout +15%"]
  expect tab.texts(cell(4, "Leaves after")) == ["Braking"]
}

test "Tab from a phase's name goes to its Δv, and not to the reserve" {
  tab = open_sheet("Burns")
  tab.click(cell(4, "Phase"))
  tab.press("tab")
  type_keys(tab, "20", then: ["enter"])
  expect tab.texts(cell(4, "Δv, m/s")) == ["20.0"] and tab.value("Δv reserve") == "2.0"
  expect headlines(tab) == ["149.370 kg", "91.316 kg", "100.973 kg"]
}

test "a new part is filled in with Tab, passing over cells that are right already" {
  tab = open_tab("/")
  tab.click("Add part")
  type_keys(tab, "Star tracker", then: ["tab", "tab", "tab", "tab"])
  type_keys(tab, "2", then: ["tab"])
  type_keys(tab, "0.47", then: ["enter"])
  expect line_text(tab, 5).starts_with("Star tracker Structure Estimated +25% Stays aboard 2 0.470")
  expect headlines(tab) == ["147.321 kg", "87.393 kg", "95.875 kg"]
}

// A cell of each grid that takes a number from 16 to 24, and has a neighbor on every side.
const number_cells: List<(Text, Int, Text)> = [
  ("Parts", 2, "Qty"), ("Burns", 2, "Δv, m/s"), ("Tanks", 2, "Size"),
  ("Allowances", 2, "Allowance, %"),
]

// Each of its grids has at least three rows, and no headings.
fn open_three_rows(sheet: Str) -> BrowserTab {
  tab = open_with(:staged)
  add_list(tab, "Strut, Structure, Weighed, , 1, 1")
  tab.type("Subtotals", "No subtotals")
  tab.click(sheet)
  tab
}

test "however an entry is begun and ended, it's saved in its own cell and the cursor moves on" {
  set_time_limit(3m)
  (sheet, line, column) = each(number_cells)
  tab = open_three_rows(sheet)
  place = columns_of(sheet).find(column) else panic("the grid has that column")
  var number = 16
  for (key, lines, columns) in [
    ("enter", 1, 0), ("down", 1, 0), ("up", -1, 0), ("left", 0, -1), ("right", 0, 1),
    ("tab", 0, 1), ("shift+tab", 0, -1), ("pageup", -1, 0),
  ] {
    for opening in ["typing", "f2", "double click"] {
      number = if number == 24 { 16 } else { number + 1 }
      if opening == "double click" {
        tab.double_click(cell(line, column))
      } else {
        tab.click(cell(line, column))
      }

      if opening == "f2" { tab.press("f2") }
      if opening != "typing" { tab.press("control+a") }
      type_keys(tab, "{number}", then: [key])
      if opening != "typing" and key is "left" | "right" {
        expect tab.value(editor()) == "{number}" and cursor_place(tab) == (line, column)
        tab.press("enter")
      } else {
        expect tab.count(editor()) == 0
        expect cursor_place(tab) == (line + lines, columns_of(sheet)[place + columns])
      }

      expect tab.texts(cell(line, column))[0].to_float() == F64(number)
    }
  }
}

test "Tab and Shift+Tab go through every cell of a row, open or not, and leave only at its ends" {
  set_time_limit(3m)
  sheet = each("Parts", "Burns", "Tanks", "Allowances")
  tab = open_three_rows(sheet)
  before = stored_save(tab)
  for opens in [false, true] {
    for (key, columns) in [
      ("tab", columns_of(sheet)),
      ("shift+tab", columns_of(sheet).reversed()),
    ] {
      tab.click(cell(2, columns[0]))
      for column in columns {
        expect cursor_place(tab) == (2, column)
        if opens { tab.press("f2") }
        tab.press(key)
      }

      expect cursor_place(tab) is none and tab.count(editor()) == 0
    }
  }

  expect stored_save(tab) == before
}

test "a key that's typed in any cell begins an entry there, or is refused with a message" {
  set_time_limit(3m)
  tab = open_sheet(each("Parts", "Burns", "Tanks", "Allowances"))

  // Under Parts the first line is a heading.
  cells = ".sheet :is([aria-rowindex='2'], [aria-rowindex='3']) td[id]"
  for at in 0..tab.count(css(cells)) {
    if at == 0 { tab.focus(css("[role=grid]")) }
    tab.press("7")
    if tab.count(editor()) == 1 {
      expect tab.value(editor()) == "7" and toasts_text(tab) == ""
      tab.press("escape")
    } else {
      expect toasts_text(tab) == "That cell can't be typed in."
      wait(6s)
    }

    is_last = tab.count(css(".sheet .is-current ~ td[id]")) == 0
    for key in if is_last { ["down", "home"][..] } else { ["right"][..] } { tab.press(key) }
  }
}

test "Tab still goes through the buttons that sort" {
  tab = open_tab("/")
  tab.click(cell(2, "Part"))
  tab.press_in("Select all rows shown", "tab")
  expect tab.is_focused(css("th button", text: "Part"))
}
