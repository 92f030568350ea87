import test_tabs { css, open_blank_tab, open_tab }
import ./reading { enter, example_headlines, headlines }

with test_tabs

test "the example's capacity and margins show at once" {
  tab = open_tab("/")
  expect headlines(tab) == example_headlines
  expect tab.texts(css(":is(#capacity, #tank, #launch) .note"))
    == ["The launch limit is reached first.", "810.763 kg of propellant", "1,401.106 kg at launch"]
  expect tab.is_visible("Fits, with 38.496 kg to spare")
}

test "the reported capacity fits, and one more gram doesn't" {
  tab = open_tab("/")
  enter(tab, "Booked payload", "148.496")
  expect tab.is_visible("Fits, with 0.000 kg to spare") and tab.count(css(".summary .over")) == 0
  enter(tab, "Booked payload", "148.497")
  expect tab.is_visible("Overbooked by 0.001 kg") and tab.count(css("#launch .over")) == 1
  enter(tab, "Booked payload", "150")
  expect headlines(tab) == ["148.496 kg", "26.478 kg", "−3.865 kg"]
}

test "a smaller tank becomes the bottleneck, and a small launcher leaves no room at all" {
  tab = open_tab("/")
  enter(tab, "Tank size", "800")
  expect headlines(tab) == ["103.139 kg", "−10.763 kg", "98.894 kg"]
  expect tab.is_visible("The tank fills up first.")
  enter(tab, "Launch limit", "0")
  expect headlines(tab) == ["None", "−10.763 kg", "−1,401.106 kg"]
}

test "a limit that isn't a mass is turned down" {
  tab = open_tab("/")
  for text in ["lots", "", "900.0001", "1000000.001", "-3"] {
    enter(tab, "Tank size", text)
    expect tab.value("Tank size") == "900.000" and tab.is_disabled("Undo")
  }

  expect tab.has_text(css(".toasts"), "Tank size must be from 0 to 1,000,000 kg.")
}

test "a change can be undone and redone, and outlasts a reload" {
  tab = open_tab("/")
  enter(tab, "Lander name", "Petrel")
  enter(tab, "Tank size", "800")
  tab.click("Undo")
  expect headlines(tab) == example_headlines and tab.value("Tank size") == "900.000"
  tab.press("control+shift+z")
  tab.reload()
  expect headlines(tab)[0] == "103.139 kg" and tab.value("Lander name") == "Petrel"
}

test "two tabs keep each other's changes, and can't undo them" {
  first = open_tab("/")
  second = open_tab("/")
  enter(first, "Tank size", "800")
  enter(second, "Booked payload", "150")
  expect headlines(first) == ["103.139 kg", "−73.522 kg", "−3.865 kg"]
  expect headlines(second) == headlines(first) and first.is_disabled("Undo")
}

test "a damaged save is reported" {
  tab = open_tab("/")
  tab.store(:unsent, "lander", "\{")
  tab.reload()
  expect tab.has_text(css(".alert"), "can't be read") and headlines(tab) == example_headlines
}
