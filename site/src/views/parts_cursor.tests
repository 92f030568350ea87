// The cursor stays with its part, whatever an edit does to the list.
import test_tabs { BrowserTab, css, open_tab }
import ../rules/lander { Lander, Phase }
import ../rules/parts { Part }
import ../testing/acting { paste_cells, type_keys }
import ../testing/odd_landers { largest_lander }
import ../testing/opening { open_lander, store_lander }
import ../testing/reading {
  cell, column_texts, cursor_place, headlines, line_text, subtotal_lines, under,
}

with test_tabs

fn listed(tab: BrowserTab) -> List<Text> { column_texts(tab, "Part") }

fn heading(name: Str) -> Text { css(".sheet button[aria-expanded]", showing: name) }

test "a part that's edited during a search stays listed, until the search is changed" {
  tab = open_tab("/")
  tab.type("Search parts", "Estimated")
  tab.double_click(cell(2, "Maturity"))
  type_keys(tab, "Weighed", then: ["tab", "right", "right"])
  type_keys(tab, "23", then: ["enter"])
  expect [1, 2, 4].map(line => line_text(tab, line)) == [
    "Avionics 1 0.000 23.000",
    "Harness Avionics Weighed +0% Stays aboard 1 23.000 0.000 23.000 59.09",
    "Blankets and heaters Thermal Estimated +25% Stays aboard 1 16.000 4.000 20.000 51.38",
  ]

  expect headlines(tab) == ["151.746 kg", "94.337 kg", "107.244 kg"]
  tab.type("Search parts", "")
  tab.type("Search parts", "Estimated")
  expect listed(tab) == ["Blankets and heaters", "Drop camera"]
}

test "a folded group opens when the cursor's part is moved into it" {
  tab = open_tab("/")
  tab.resize(1280, 1400)
  tab.click(heading("Power"))
  tab.double_click(cell(2, "Subsystem"))
  type_keys(tab, "Power", then: ["tab", "right", "right", "right"])
  type_keys(tab, "80", then: ["enter"])
  expect tab.attribute(heading("Power"), "aria-expanded") == "true"
  expect line_text(tab, 10)
    .starts_with("Primary structure Power Detailed +8% Stays aboard 1 80.000")
  expect line_text(tab, 2).starts_with("Landing leg Structure Layout +15% Stays aboard 4 9.600")
  expect headlines(tab) == ["146.336 kg", "85.847 kg", "93.344 kg"]
}

fn part_at_cursor(tab: BrowserTab) -> List<Text> {
  tab.texts(css(".sheet tr:has(.is-current) {under("Part")}"))
}

fn cell_of(part: Str, column: Str) -> Text {
  css(".sheet tr:has([aria-label='Select {part}']) {under(column)}")
}

// However they're grouped, Arm and Boom share a group, and Cell is in another.
fn three_parts() -> Lander {
  var lander = Lander("Three parts")
  drop = lander.add_phase(Phase { id: 0, name: "Drop" })
  for part in [
    Part { id: 0, name: "Arm", leaves_after: drop },
    Part { id: 0, name: "Boom", leaves_after: drop },
    Part { id: 0, name: "Cell", subsystem: :power, maturity: :weighed },
  ] {
    lander.add_part(part)
  }

  lander
}

type Way = typing | pasting | undoing | another_tab

test "however an edit would hide the cursor's part, the cursor stays with it" {
  set_time_limit(3m)
  (column, grouping, before, after) = each(
    ("Subsystem", "By subsystem", "Structure", "Power"),
    ("Maturity", "By maturity", "Estimated", "Weighed"),
    ("Leaves after", "By release", "Drop", "Stays aboard"),
  )

  (tab, other) = (open_tab("/"), open_tab("/"))
  for way in Way.all {
    for is_searched in [true, false] {
      store_lander(tab, three_parts())
      tab.reload()
      tab.type("Subtotals", grouping)
      arm = cell_of("Arm", column)
      if way == :undoing {
        for text in [after, before] {
          tab.click(arm)
          paste_cells(tab, text)
        }
      }

      if is_searched { tab.type("Search parts", before) } else { tab.click(heading(after)) }
      expect listed(tab) == ["Arm", "Boom"]
      tab.click(arm)
      match way {
        :typing => type_keys(tab, after.first_bytes(3), then: ["right", "left"])
        :pasting => paste_cells(tab, after)
        :undoing => tab.press("control+z")
        :another_tab => {
          other.click(arm)
          paste_cells(other, after)
        }
      }

      expect part_at_cursor(tab) == ["Arm"] and tab.has_text(css(".sheet .is-current"), after)
      expect listed(tab).has("Cell") == not is_searched
    }
  }
}

test "every part that a block edits stays in a search, and no other joins it" {
  tab = open_tab("/")
  tab.type("Subtotals", "No subtotals")
  tab.type("Search parts", "estimated stays")
  tab.click(cell(1, "Maturity"))
  paste_cells(tab, "Layout\nWeighed")
  expect listed(tab) == ["Harness", "Blankets and heaters"]
  tab.click("Burns")
  tab.click("Parts")
  expect listed(tab) == ["Harness", "Blankets and heaters"]
  tab.type("Search parts", "estimated")
  expect listed(tab) == ["Drop camera"]
}

test "a cursor that hasn't been moved yet stays with a part that a paste sorts elsewhere" {
  tab = open_tab("/")
  tab.type("Subtotals", "No subtotals")
  tab.click(css("th button", text: "Part"))
  tab.focus(css("[role=grid]"))
  paste_cells(tab, "Vernier")
  expect part_at_cursor(tab) == ["Vernier"]
}

test "Enter goes to the row that was below, when the entry moves its own row" {
  tab = open_tab("/")
  tab.resize(1280, 1400)
  tab.click(heading("Power"))
  tab.click(cell(2, "Subsystem"))
  type_keys(tab, "Power", then: ["enter"])
  expect part_at_cursor(tab) == ["Landing leg"] and listed(tab).has("Primary structure")
}

test "Page Down goes as many lines as ever when its entry opens a group on the way" {
  tab = open_tab("/")
  tab.resize(1280, 1600)
  tab.click(heading("Power"))
  tab.click(cell_of("Primary structure", "Subsystem"))
  tab.press("pagedown")
  (line, _) = cursor_place(tab) else panic("the cursor is in the grid")
  tab.press("pageup")
  expect part_at_cursor(tab) == ["Primary structure"]
  type_keys(tab, "Power", then: ["pagedown"])
  expect cursor_place(tab)?.0 == line
}

test "all 2,000 parts can be edited out of a search at once, and stay listed" {
  set_time_limit(120s)
  largest = largest_lander(Part { id: 0, name: "Bolt", unit_mass: 0.1 }, 2000, [], some_stay: true)
  tab = open_lander(largest)
  tab.type("Search parts", "est")
  tab.click(cell(2, "Maturity"))
  tab.press("control+shift+down")
  paste_cells(tab, "Weighed")
  tab.press("control+up")
  expect line_text(tab, 1) == "Structure 2,000 0.000 200.000"
}

test "a kept part has its own subtotal, which follows Undo and Redo, and an export has every part" {
  tab = open_tab("/")
  tab.type("Search parts", "Estimated")
  tab.type("Subtotals", "By maturity")
  tab.click(cell_of("Harness", "Maturity"))
  type_keys(tab, "w", then: ["tab"])
  both: List<Text> = ["Estimated 2 4.600 23.000", "Weighed 1 0.000 21.000"]
  expect tab.texts(css(subtotal_lines)) == both
  expect listed(tab) == ["Blankets and heaters", "Drop camera", "Harness"]
  expect headlines(tab) == ["153.746 kg", "97.476 kg", "112.383 kg"]
  tab.press("control+z")
  expect tab.texts(css(subtotal_lines)) == ["Estimated 3 9.850 49.250"]
  tab.press("control+y")
  expect tab.texts(css(subtotal_lines)) == both and part_at_cursor(tab) == ["Harness"]
  tab.click("Export CSV")
  expect tab.downloads()[0].text().lines().size == 1 + 16
}
