// Finding things on the page and reading them. Nothing here changes it. The examples' figures were
// worked out apart from this code, with exact fractions.
import test_tabs { BrowserTab, css }

// The payload capacity, each tank's margin and the launch margin.
pub fn headlines(tab: BrowserTab) -> List<Text> {
  tab.texts(css(":is(#capacity, #tank, #launch) .figure"))
}

pub const example_headlines: List<Text> = ["148.496 kg", "89.237 kg", "98.894 kg"]
pub const round_trip_headlines: List<Text> = ["34.092 kg", "117.157 kg", "21.603 kg", "116.820 kg"]

// The note under the largest payload.
pub fn limit_note(tab: BrowserTab) -> Text { tab.texts(css("#capacity .note")).join("") }

// Reads a figure such as "−1,250.040" or "0.500 kg".
fn grams(figure: Str) -> Int {
  digits = figure.replace(" kg", "").replace(",", "").replace(".", "").replace("−", "-")
  digits.to_int() else panic("it's a mass")
}

pub fn masses(tab: BrowserTab, selector: Str) -> List<Int> {
  tab.texts(css("{selector} .kg")).map(figure => grams(figure))
}

// A column is known by its heading. These are each grid's, from left to right.
pub fn columns_of(sheet: Str) -> List<Text> {
  match sheet {
    "Parts" => [
      "Part", "Subsystem", "Maturity", "Leaves after", "Qty", "Each, kg", "Growth", "Dry mass",
      "True cost",
    ]
    "Burns" => [
      "Phase", "Δv, m/s", "Isp, s", "Draws on", "Mass ratio", "At ignition", "Burned",
      "Left in tank", "Then released",
    ]
    "Tanks" => ["Tank", "Size", "Unusable propellant", "Leaves after", "Load", "Margin"]
    "Allowances" => ["Maturity", "Allowance, %", "As typed, kg", "Growth, kg", "Use it for"]
    else => panic("only those grids are typed in")
  }
}

// Selects a column's cells, in whatever rows come before it in a selector.
pub fn under(column: Str) -> Text { "td[data-label='{column}']" }

// A line of the grid that's showing. They count from 1, and a group's heading is one of them.
pub fn grid_line(line: Int) -> Text { ".sheet tr[aria-rowindex='{line + 1}']" }

pub fn cell(line: Int, column: Str) -> Text { css("{grid_line(line)} {under(column)}") }

pub fn column_texts(tab: BrowserTab, column: Str) -> List<Text> {
  tab.texts(css(".sheet {under(column)}"))
}

pub fn column_masses(tab: BrowserTab, column: Str) -> List<Int> {
  masses(tab, ".sheet {under(column)}")
}

// The lines of Parts that have subtotals, which are the ones with no maturity.
pub const subtotal_lines = ".sheet tr:has(.kg):not(:has(.maturity))"

pub fn line_text(tab: BrowserTab, line: Int) -> Text { tab.texts(css(grid_line(line))).join("") }

// The line and the column of the cell that the next key would go to. On a group's heading, the
// column is blank.
pub fn cursor_place(tab: BrowserTab) -> (Int, Text)? {
  if tab.count(css("[role=grid]:focus, .sheet .is-edited:focus-within")) == 0 { return none }
  index = try tab.attribute(css(".sheet tr:has(.is-current)"), "aria-rowindex")?.to_int()
  (index - 1, tab.attribute(css(".sheet .is-current"), "data-label") else "")
}

// The field of the cell that's being edited.
pub fn editor() -> Text { css(".sheet :is(select, input:not([type=checkbox]))") }

// The line under a grid, where it says what it has done or refused.
pub fn grid_news(tab: BrowserTab) -> Text { tab.texts(css(".grid-news")).join("") }

pub fn toasts_text(tab: BrowserTab) -> Text {
  tab.texts(css(".toasts [data-kind]")).join("").replace(" ×", "")
}
