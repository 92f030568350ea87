// Finding things on the page and reading them. Nothing here changes it. The examples' figures were
// worked out apart from this code, with exact fractions.
import test_tabs { BrowserTab, css }

// The payload capacity, each tank's margin and the launch margin.
pub fn headlines(tab: BrowserTab) -> List<Text> {
  tab.texts(css(":is(#capacity, #tank, #launch) .figure"))
}

pub const example_headlines: List<Text> = ["148.496 kg", "89.237 kg", "98.894 kg"]
pub const round_trip_headlines: List<Text> = ["34.092 kg", "117.157 kg", "21.603 kg", "116.820 kg"]

// The note under the largest payload.
pub fn limit_note(tab: BrowserTab) -> Text { tab.texts(css("#capacity .note")).join("") }

// Reads a figure such as "−1,250.040" or "0.500 kg".
fn grams(figure: Str) -> Int {
  digits = figure.replace(" kg", "").replace(",", "").replace(".", "").replace("−", "-")
  digits.to_int() else panic("it's a mass")
}

pub fn masses(tab: BrowserTab, selector: Str) -> List<Int> {
  tab.texts(css("{selector} .kg")).map(figure => grams(figure))
}

// A cell of the grid that's showing. Lines and columns count from 1, as in CSS.
pub fn cell(line: Int, column: Int) -> Text {
  css(".sheet tr[aria-rowindex='{line + 1}'] td:nth-child({column})")
}

pub fn line_text(tab: BrowserTab, line: Int) -> Text {
  tab.texts(css(".sheet tr[aria-rowindex='{line + 1}']")).join("")
}

// The line and the column of the cell that the next key would go to, counted as for `cell`.
pub fn cursor_place(tab: BrowserTab) -> (Int, Int)? {
  if tab.count(css("[role=grid]:focus, .sheet .is-edited:focus-within")) == 0 { return none }
  index = try tab.attribute(css(".sheet tr:has(.is-current)"), "aria-rowindex")?.to_int()
  (index - 1, tab.count(css(".sheet td:has(~ .is-current)")) + 1)
}

// The field of the cell that's being edited.
pub fn editor() -> Text { css(".sheet :is(select, input:not([type=checkbox]))") }

// The line under a grid, where it says what it has done or refused.
pub fn grid_news(tab: BrowserTab) -> Text { tab.texts(css(".grid-news")).join("") }

pub fn toasts_text(tab: BrowserTab) -> Text {
  tab.texts(css(".toasts [data-kind]")).join("").replace(" ×", "")
}
