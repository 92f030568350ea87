// A click or a tap puts the cursor in the cell that was pointed at.
import test_tabs { BrowserTab, css, open_tab }
import ../reading { cell, cursor_place, enter_cell, example_headlines, headlines }

with test_tabs

const long_name = "Powered descent braking and approach"

// A hand moves by a pixel while the button is down, so the page hears what's under the pointer
// then.
fn click_by_hand(tab: BrowserTab, target: Str) {
  tab.hover(target)
  tab.point_at(target, 20.0, 18.0)
  pressed = tab.bounding_box(target)
  tab.pointer_down()
  page = tab.bounding_box(css("html"))
  tab.point_at(css("html"), pressed.x - page.x + 21.0, pressed.y - page.y + 18.0)
  tab.pointer_up()
}

fn open_with_long_deorbit() -> BrowserTab {
  tab = open_tab("/")
  tab.click("Burns")
  enter_cell(tab, 4, 1, long_name)
  tab
}

test "a phase with a long name is the one that's split" {
  tab = open_with_long_deorbit()
  tab.resize(700, 1600)
  for line in [1, 4] { tab.click(cell(line, 1)) }
  tab.click("Split")
  expect tab.texts(css(".sheet td:first-child"))[2..5]
    == ["Orbit capture", "{long_name} 1", "{long_name} 2"]
  expect tab.texts(css(".sheet td:nth-child(2)"))[2..5] == ["860.0", "12.5", "12.5"]
  expect headlines(tab) == example_headlines
}

test "each phase can be clicked in turn, in a window of any width" {
  set_time_limit(3m)
  tab = open_with_long_deorbit()
  for name in [long_name, "W".repeat(200)] {
    tab.click(cell(4, 1))
    tab.paste(css("[role=grid]"), name)
    for width in [390, 660, 700, 740, 1400] {
      tab.resize(width, 800)
      for line in 1..=6 {
        click_by_hand(tab, cell(line, 1))
        expect cursor_place(tab) == (line, 1)
      }
    }
  }
}
