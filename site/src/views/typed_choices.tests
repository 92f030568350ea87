// Typing into a cell that has a list of choices.
import test_tabs { css, open_tab }
import ../reading { add_tank, cell, editor, grid_news, headlines, type_keys }

with test_tabs

test "a typed choice is the one that it spells out, or the only one that begins that way" {
  tab = open_tab("/")
  tab.click(cell(2, 5))
  type_keys(tab, "Touchdown", then: ["enter"])
  expect tab.texts(cell(2, 5)) == ["Touchdown"]
  expect headlines(tab) == ["148.496 kg", "89.237 kg", "98.894 kg"]
  tab.click(cell(2, 4))
  type_keys(tab, "weighed", then: ["enter"])
  expect tab.texts(cell(2, 4)) == ["Weighed +0%"]
  expect headlines(tab) == ["154.736 kg", "99.028 kg", "114.925 kg"]
  tab.click(cell(2, 4))
  type_keys(tab, "Ex", then: ["enter"])
  for refused in ["E", "Zebra"] {
    tab.click(cell(2, 4))
    type_keys(tab, refused, then: ["enter"])
    expect tab.value(editor()) == refused
    expect grid_news(tab) == "Maturity: This isn't one of the choices."
    tab.press("escape")
    expect tab.texts(cell(2, 4)) == ["Existing +3%"]
    expect headlines(tab) == ["152.396 kg", "95.355 kg", "108.912 kg"]
  }
}

test "a choice of two words is typed whole, under Parts or Burns" {
  tab = open_tab("/")
  tab.click(cell(4, 5))
  type_keys(tab, "Stays aboard", then: ["enter"])
  expect tab.texts(cell(4, 5)) == ["Stays aboard"]
  expect headlines(tab) == ["128.366 kg", "37.526 kg", "47.183 kg"]
  tab.click("Undo")
  tab.click("Tanks")
  add_tank(tab, "Aux")
  tab.click("Burns")
  tab.click(cell(2, 4))
  type_keys(tab, "Main tank", then: ["enter"])
  expect tab.texts(cell(2, 4)) == ["Main tank"]
  expect headlines(tab) == ["148.496 kg", "89.237 kg", "0.000 kg", "98.894 kg"]
}

test "a double click opens the list, where a word that isn't a choice is refused too" {
  tab = open_tab("/")
  tab.double_click(cell(6, 3))
  expect tab.count(css(".sheet option")) == 9
  type_keys(tab, "Software", then: ["enter"])
  expect grid_news(tab) == "Subsystem: This isn't one of the choices." and tab.is_disabled("Undo")
}
