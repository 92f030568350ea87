// What someone does on the page, for the steps that several tests take.
import test_tabs { BrowserTab, css, wait }
import ./reading { cell, editor, grid_line, toasts_text }

pub fn enter(tab: BrowserTab, field: Str, text: Str) {
  tab.type(field, text)
  tab.press("tab")
}

pub fn enter_cell(tab: BrowserTab, line: Int, column: Str, text: Str) {
  tab.double_click(cell(line, column))
  finish_cell(tab, text)
}

pub fn finish_cell(tab: BrowserTab, text: Str) {
  tab.type(editor(), text)
  if tab.count(editor()) > 0 { tab.press("enter") }
}

// Types a key at a time, wherever the focus is, and then presses the keys that are named.
pub fn type_keys(tab: BrowserTab, text: Str, then: [Str] = []) {
  for char in text.chars {
    tab.press(if char == ' ' { "space" } else { "{char}" })
  }

  for key in then { tab.press(key) }
}

// Pastes at the grid's cursor.
pub fn paste_cells(tab: BrowserTab, text: Str) { tab.paste(css("[role=grid]"), text) }

// Fills in Paste a list, and leaves it open.
pub fn paste_list(tab: BrowserTab, rows: Str) {
  tab.click("Paste a list")
  tab.type("Rows", rows)
}

pub fn add_list(tab: BrowserTab, rows: Str) {
  paste_list(tab, rows)
  tab.click("Add to the lander")
}

pub fn add_tank(tab: BrowserTab, name: Str) {
  tab.click("Add tank")
  finish_cell(tab, name)
}

pub fn remove_line(tab: BrowserTab, line: Int) {
  tab.click(css("{grid_line(line)} td:first-child"))
  tab.click("Remove")
}

// Tries to remove a line, once any earlier toasts have gone, and returns what the page says.
pub fn refusal_of(tab: BrowserTab, line: Int) -> Text {
  wait(20s)
  remove_line(tab, line)
  toasts_text(tab)
}

// Edits a part's cell from the Burns grid, and goes back there.
fn enter_for_part(tab: BrowserTab, part: Str, column: Str, text: Str) {
  tab.click("Parts")
  tab.type("Search parts", part)
  enter_cell(tab, 2, column, text)
  tab.click("Burns")
}

pub fn set_release(tab: BrowserTab, part: Str, label: Str) {
  enter_for_part(tab, part, "Leaves after", label)
}

pub fn set_quantity(tab: BrowserTab, part: Str, text: Str) {
  enter_for_part(tab, part, "Qty", text)
}
