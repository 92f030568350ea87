import test_tabs { css, open_tab }
import ../testing/acting { paste_list }
import ../testing/reading { example_headlines, headlines }

with test_tabs

test "a pasted list is added as one step" {
  tab = open_tab("/")
  tab.click("Paste a list")
  expect tab.is_disabled("Add to the lander")
  tab.type("Rows", "Drill, Mechanisms, Estimated, , 1, 8\nMast, Comms, Weighed, Touchdown, 2, 0.5")
  expect tab.is_visible("2 parts, 11.000 kg with growth")
  tab.click("Add to the lander")
  expect headlines(tab)[0] == "137.496 kg"
  tab.click("Undo")
  expect headlines(tab) == example_headlines
  tab.click("Paste a list")
  expect tab.value("Rows") == ""
}

test "a list with an unknown phase can't be added, and is kept for another try" {
  tab = open_tab("/")
  paste_list(tab, "Drill, Mechanisms, Estimated, Ascent, 1, 8")
  tab.click("Cancel")
  tab.click("Paste a list")
  expect tab.has_text(css("dialog"), "Row 1: “Ascent” isn't one of Separation,")
  expect tab.is_disabled("Add to the lander")
}

test "the export has each part's figures" {
  tab = open_tab("/")
  tab.click("Export CSV")
  expect tab.downloads()[0]
    .text()
    .contains("Landing leg,Structure,Layout,Stays aboard,4,9.600,5.760,44.160")
}

test "the export is marked as UTF-8, so that Excel doesn't garble a name such as Δv trim" {
  tab = open_tab("/")
  tab.click("Export CSV")
  expect tab.downloads()[0].body.starts_with("\u{feff}Part,")
}
