// Getting a page to test, with the lander that the test needs.
import json
import test_tabs { BrowserTab, css, open_tab }
import ../rules/lander { Lander }

// The cargo example, with this grid showing.
pub fn open_sheet(sheet: Str) -> BrowserTab {
  tab = open_tab("/")
  tab.click(sheet)
  tab
}

pub fn open_lander(lander: Lander) -> BrowserTab {
  tab = open_tab("/")
  store_lander(tab, lander)
  tab
}

// The page hears of it as it would of another tab's save.
pub fn store_lander(tab: BrowserTab, lander: Lander) { store_save(tab, json.encode(lander)) }

pub fn store_save(tab: BrowserTab, text: Str) { tab.store(:unsent, "lander", text) }
pub fn stored_save(tab: BrowserTab) -> Text? { tab.stored(:unsent, "lander") }

// Chooses an item of the New menu.
pub fn start_new(tab: BrowserTab, item: Str) {
  tab.click("New")
  tab.click(item)
}

pub fn open_file(tab: BrowserTab, name: Str, contents: [u8]) {
  tab.add_file(name, "application/json", contents)
  tab.type(css("input[type=file]"), name)
}
