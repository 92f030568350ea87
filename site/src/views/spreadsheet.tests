// The keys that end an entry and move the cursor, in every grid.
import test_tabs { css, open_tab }
import ../reading { cell, editor, grid_news, headlines, type_keys }

with test_tabs

test "Down keeps a typed entry, and the next goes in the row below" {
  tab = open_tab("/")
  tab.resize(1280, 1400)
  tab.click(cell(14, 7))
  type_keys(tab, "4.2", then: ["down"])
  type_keys(tab, "35", then: ["enter"])
  expect tab.texts(cell(14, 7)) == ["4.200"] and tab.texts(cell(15, 7)) == ["35.000"]
  expect headlines(tab) == ["131.026 kg", "61.829 kg", "54.016 kg"]
}

test "Right keeps an entry that was begun by typing, but after F2 the arrows move in the text" {
  tab = open_tab("/")
  tab.resize(1280, 1400)
  tab.click(cell(14, 6))
  type_keys(tab, "3", then: ["right"])
  type_keys(tab, "4", then: ["enter"])
  expect tab.texts(cell(14, 6)) == ["3"] and tab.texts(cell(14, 7)) == ["4.000"]
  expect headlines(tab) == ["144.926 kg", "83.635 kg", "89.722 kg"]
  for _ in 0..2 { tab.click("Undo") }
  tab.click(cell(14, 7))
  for key in ["f2", "end", "left", "left", "backspace", "5", "enter"] { tab.press(key) }
  expect tab.texts(cell(14, 7)) == ["4.515"]
  expect headlines(tab) == ["147.896 kg", "88.296 kg", "97.353 kg"]
}

test "an arrow leaves an entry that isn't valid open, with its message" {
  tab = open_tab("/")
  for (column, text, message) in [
    (7, "-1", "must be from 0 to 1,000,000 kg"),
    (4, "E", "This isn't one of the choices."),
  ] {
    for key in ["up", "down", "left", "right"] {
      tab.click(cell(3, column))
      type_keys(tab, text, then: [key])
      expect grid_news(tab).contains(message)
      expect tab.is_focused(editor()) and tab.value(editor()) == text
      tab.press("escape")
    }
  }

  expect tab.is_disabled("Undo")
}

test "in an opened list Up and Down choose, and after a typed choice they move" {
  tab = open_tab("/")
  tab.double_click(cell(2, 4))
  for key in ["down", "down", "up"] { tab.press(key) }
  expect tab.count(css(".sheet select")) == 1
  tab.press("enter")
  type_keys(tab, "w", then: ["down"])
  type_keys(tab, "l", then: ["right"])
  type_keys(tab, "b", then: ["up"])
  expect [2, 3, 4].flat_map(line => tab.texts(cell(line, 4)))
    == ["Existing +3%", "Weighed +0%", "Layout +15%"]
  expect tab.texts(cell(4, 5)) == ["Braking"]
}
