// The cursor stays with its part, whatever an edit does to the list.
import test_tabs { BrowserTab, css, open_tab }
import ../reading { cell, headlines, line_text, type_keys }

with test_tabs

fn listed(tab: BrowserTab) -> List<Text> { tab.texts(css(".sheet td[data-label=Part]")) }

fn heading(name: Str) -> Text { css(".sheet button[aria-expanded]", showing: name) }

test "a part that's edited during a search stays listed, until the search is changed" {
  tab = open_tab("/")
  tab.type("Search parts", "Estimated")
  tab.double_click(cell(2, 4))
  type_keys(tab, "Weighed", then: ["tab", "right", "right"])
  type_keys(tab, "23", then: ["enter"])
  expect [1, 2, 4].map(line => line_text(tab, line)) == [
    "Avionics 1 0.000 23.000",
    "Harness Avionics Weighed +0% Stays aboard 1 23.000 0.000 23.000 59.09",
    "Blankets and heaters Thermal Estimated +25% Stays aboard 1 16.000 4.000 20.000 51.38",
  ]

  expect headlines(tab) == ["151.746 kg", "94.337 kg", "107.244 kg"]
  tab.type("Search parts", "")
  tab.type("Search parts", "Estimated")
  expect listed(tab) == ["Blankets and heaters", "Drop camera"]
}

test "a folded group opens when the cursor's part is moved into it" {
  tab = open_tab("/")
  tab.resize(1280, 1400)
  tab.click(heading("Power"))
  tab.double_click(cell(2, 3))
  type_keys(tab, "Power", then: ["tab", "right", "right", "right"])
  type_keys(tab, "80", then: ["enter"])
  expect tab.attribute(heading("Power"), "aria-expanded") == "true"
  expect line_text(tab, 10)
    .starts_with("Primary structure Power Detailed +8% Stays aboard 1 80.000")
  expect line_text(tab, 2).starts_with("Landing leg Structure Layout +15% Stays aboard 4 9.600")
  expect headlines(tab) == ["146.336 kg", "85.847 kg", "93.344 kg"]
}
