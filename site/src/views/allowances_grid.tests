import test_tabs { css, open_tab }
import ../testing/acting { enter_cell, paste_cells }
import ../testing/opening { open_sheet }
import ../testing/reading { cell, column_masses, column_texts, headlines, line_text, masses }

with test_tabs

test "a larger allowance reaches every part of that maturity" {
  tab = open_sheet("Allowances")
  enter_cell(tab, 2, "Allowance, %", "20")
  expect line_text(tab, 2) == "Layout 20.0 152.900 30.580 Sized from layout drawings"
  expect headlines(tab)[0] == "142.529 kg"
}

test "each maturity's masses are its own parts', and add up to the whole" {
  tab = open_tab("/")
  whole = masses(tab, ".dry-sum")
  tab.click("Allowances")
  (basic, growth) = (column_masses(tab, "As typed, kg"), column_masses(tab, "Growth, kg"))
  expect basic == [39_400, 152_900, 138_800, 70_460, 32_780]
  expect basic.sum() == whole[0] and growth.sum() == whole[1]
}

test "a more mature part can't be given more" {
  tab = open_sheet("Allowances")
  enter_cell(tab, 3, "Allowance, %", "15")
  expect tab.is_visible("A less mature part has to get a larger allowance.")
  expect tab.texts(cell(3, "Allowance, %")) == ["8.0"] and tab.is_disabled("Undo")
  expect not tab.has_text(css(".workbook"), "Changed")
}

test "a whole new schedule can be pasted, higher or lower" {
  tab = open_sheet("Allowances")
  for schedule in ["50.0\n40.0\n30.0\n20.0\n10.0", "5.0\n4.0\n3.0\n2.0\n1.0"] {
    tab.click(cell(1, "Allowance, %"))
    paste_cells(tab, schedule)
    expect column_texts(tab, "Allowance, %").join("\n") == schedule
  }
}

test "the grid doesn't say that a refused paste changed its cells" {
  tab = open_sheet("Allowances")
  tab.click(cell(1, "Allowance, %"))
  paste_cells(tab, "30\n20")
  expect tab.is_visible("Changed 2 cells")
  paste_cells(tab, "20\n30")
  expect tab.texts(cell(1, "Allowance, %")) == ["30.0"] and not tab.is_visible("Changed 2 cells")
}
