// Helpers for the page tests. The figures that those expect of the example lander were worked out
// apart from this code, with exact fractions.
import test_tabs { BrowserTab, css }

// The payload capacity, the tank margin and the launch margin.
pub fn headlines(tab: BrowserTab) -> List<Text> { tab.texts(css(".summary .figure")) }

pub const example_headlines: List<Text> = ["148.496 kg", "89.237 kg", "98.894 kg"]

pub fn enter(tab: BrowserTab, field: Str, text: Str) {
  tab.type(field, text)
  tab.press("tab")
}
