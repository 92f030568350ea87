// A click or a tap puts the cursor in the cell that was pointed at.
import random
import test_tabs { BrowserTab, css, open_tab }
import ../rules/lander { Lander, Phase }
import ../rules/parts { Part }
import ../rules/tanks { Tank }
import ../rules/units { Name }
import ../testing/acting { enter_cell, paste_cells, type_keys }
import ../testing/opening { open_lander, open_sheet }
import ../testing/reading {
  cell, column_texts, columns_of, cursor_place, example_headlines, headlines,
}

with test_tabs

const long_name = "Powered descent braking and approach"

// A hand moves by a pixel while the button is down, so the page hears what's under the pointer
// then.
fn click_by_hand(tab: BrowserTab, target: Str) {
  tab.hover(target)
  tab.point_at(target, 20.0, 18.0)
  pressed = tab.bounding_box(target)
  tab.pointer_down()
  moved = tab.bounding_box(target)
  tab.point_at(target, pressed.x - moved.x + 21.0, pressed.y - moved.y + 18.0)
  tab.pointer_up()
}

fn open_with_long_deorbit() -> BrowserTab {
  tab = open_sheet("Burns")
  enter_cell(tab, 4, "Phase", long_name)
  tab
}

test "a phase with a long name is the one that's split" {
  tab = open_with_long_deorbit()
  tab.resize(700, 1600)
  for line in [1, 4] { tab.click(cell(line, "Phase")) }
  tab.click("Split")
  expect column_texts(tab, "Phase")[2..5] == ["Orbit capture", "{long_name} 1", "{long_name} 2"]
  expect column_texts(tab, "Δv, m/s")[2..5] == ["860.0", "12.5", "12.5"]
  expect headlines(tab) == example_headlines
}

test "each phase can be clicked in turn, in a window of any width" {
  set_time_limit(3m)
  tab = open_with_long_deorbit()
  for name in [long_name, "W".repeat(200)] {
    tab.click(cell(4, "Phase"))
    paste_cells(tab, name)
    for width in [390, 660, 700, 740, 1400] {
      tab.resize(width, 800)
      for line in 1..=6 {
        click_by_hand(tab, cell(line, "Phase"))
        expect cursor_place(tab) == (line, "Phase")
      }
    }
  }
}

fn lander_with_odd_names() -> Lander {
  var lander = Lander("Odd names")
  names: List<Name> = ["A", long_name, "W".repeat(200), "Long words ".repeat(18), "Short one"]
  for name in names {
    lander.add_phase(Phase { id: 0, name })
    lander.add_tank(Tank { id: 0, name })
    lander.add_part(Part { id: 0, name })
  }

  lander
}

// How far the grid is below the row of tabs.
fn grid_depth(tab: BrowserTab) -> F64 {
  (tab.bounding_box(css(".sheet")).y - tab.bounding_box(css("[role=tablist]")).y).round()
}

test "at any width, a click or a tap lands in its own cell, and the grid stays where it is" {
  set_time_limit(3m)
  sheet = each("Parts", "Burns", "Tanks", "Allowances")
  tab = open_lander(lander_with_odd_names())
  tab.type("Subtotals", "No subtotals")
  tab.click(sheet)
  var rng = random.new(sheet.size + sheet[0])
  for least_width in [320, 480, 640, 800, 1100] {
    tab.resize(least_width + rng.below(160), 600 + rng.below(1400))
    depth = grid_depth(tab)
    for line in 1..=5 {
      column = columns_of(sheet)[rng.below(5)]
      if rng.below(3) == 0 {
        tab.tap(cell(line, column))
      } else {
        click_by_hand(tab, cell(line, column))
      }

      expect cursor_place(tab) == (line, column) and grid_depth(tab) == depth
      expect tab.count(css(".sheet td[aria-selected=true]")) == 1
    }

    expect not tab.overflows_horizontally(css("html"))
  }
}

test "a click that saves an entry lands where it was aimed, though the entry moves the grid" {
  set_time_limit(2m)
  (sheet, line, column, entry, aimed_at) = each(
    // The part goes to another group, so the rows between move up.
    ("Parts", 2, "Subsystem", "Power", "Main engine"),
    // The close-up of this phase grows, so the whole grid moves down.
    ("Burns", 5, "Phase", "{long_name} to the landing site", "Orbit capture"),
  )

  tab = open_tab("/")
  tab.resize(1280, 1600)
  tab.click(sheet)
  aim = css(".sheet td", text: aimed_at)
  for way in ["click", "tap", "double click"] {
    before = tab.bounding_box(aim)
    tab.click(cell(line, column))
    type_keys(tab, entry)
    match way {
      "click" => click_by_hand(tab, aim)
      "tap" => tab.tap(aim)
      else => {
        tab.double_click(aim)
        expect tab.value(css(".sheet .is-edited input")) == aimed_at
        tab.press("escape")
      }
    }

    expect tab.texts(css(".sheet td[aria-selected=true]")) == [aimed_at]
    expect tab.bounding_box(aim).y != before.y
    tab.click("Undo")
  }
}

test "a drag or a click with Shift still selects a block" {
  tab = open_tab("/")
  tab.resize(1280, 1600)
  tab.drag(cell(2, "Qty"), cell(3, "Each, kg"))
  expect tab.count(css(".sheet td[aria-selected=true]")) == 4
  tab.key_down("shift")
  click_by_hand(tab, cell(4, "Each, kg"))
  expect tab.count(css(".sheet td[aria-selected=true]")) == 6
}
