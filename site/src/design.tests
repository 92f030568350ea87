// Undo, and the save that tabs share.
import test_tabs { open_tab }
import ./testing/acting { enter }
import ./testing/opening { open_lander }
import ./testing/reading { example_headlines, headlines }

with test_tabs

test "a change can be undone and redone, and outlasts a reload" {
  tab = open_tab("/")
  enter(tab, "Lander name", "Petrel")
  enter(tab, "Tank size", "800")
  tab.click("Undo")
  expect headlines(tab) == example_headlines and tab.value("Tank size") == "900.000"
  tab.press("control+shift+z")
  tab.reload()
  expect headlines(tab)[0] == "103.139 kg" and tab.value("Lander name") == "Petrel"
}

test "Undo goes back 200 steps, and none after a reload" {
  set_time_limit(5m)
  tab = open_lander(Lander("Empty"))
  for step in 1..=201 { enter(tab, "Lander name", "Mark {step}") }
  tab.focus("Save a copy")
  for _ in 0..200 { tab.press("control+z") }
  expect tab.value("Lander name") == "Mark 1" and tab.is_disabled("Undo")
  tab.click("Redo")
  tab.reload()
  expect tab.value("Lander name") == "Mark 2"
    and tab.is_disabled("Undo")
    and tab.is_disabled("Redo")
}

test "two tabs keep each other's changes, and can't undo them" {
  first = open_tab("/")
  second = open_tab("/")
  enter(first, "Tank size", "800")
  enter(second, "Booked payload", "150")
  expect headlines(first) == ["103.139 kg", "−73.522 kg", "−3.865 kg"]
  expect headlines(second) == headlines(first) and first.is_disabled("Undo")
}
