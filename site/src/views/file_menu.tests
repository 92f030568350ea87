import json
import test_tabs { BrowserTab, css, open_tab, wait }
import ../rules/lander { Phase }
import ../rules/parts { Part }
import ../rules/units { Name }
import ../testing/acting { enter }
import ../testing/odd_landers { largest_lander }
import ../testing/older_save { older_round_trip }
import ../testing/opening { open_file, open_lander, start_new, store_save, stored_save }
import ../testing/reading { cell, example_headlines, headlines, line_text, round_trip_headlines }

with test_tabs

test "a saved copy opens in another browser, with its growth still applied once" {
  tab = open_tab("/")
  enter(tab, "Tank size", "800")
  tab.click("Save a copy")
  saved = tab.downloads()[0]
  expect saved.name == "Kittiwake cargo lander.json"

  other = open_tab("/", browser: "other")
  open_file(other, saved.name, saved.body)
  expect headlines(other) == ["103.139 kg", "−10.763 kg", "98.894 kg"]
}

test "a copy of the round trip, where some things have no release, opens in another browser" {
  tab = open_tab("/")
  start_new(tab, "Example: round trip")
  tab.click("Save a copy")
  saved = tab.downloads()[0]
  expect not saved.text().contains("payload_leaves_after")
  expect json.parse(saved.body).at("parts").item(10).get("leaves_after") is none

  other = open_tab("/", browser: "other")
  open_file(other, saved.name, saved.body)
  expect headlines(other) == round_trip_headlines
}

test "a copy or a save from before there were tanks gives the figures that it did" {
  tab = open_tab("/")
  if each(true, false) {
    open_file(tab, "tern.json", json.pretty(older_round_trip).bytes)
  } else {
    store_save(tab, older_round_trip)
    tab.reload()
  }

  expect headlines(tab) == ["43.831 kg", "129.594 kg", "167.654 kg"]
  expect tab.value("Tank size") == "1950.000" and tab.is_visible("1,820.406 kg of propellant")
  tab.click("Burns")
  expect tab.value("Unusable propellant") == "4.000"
  tab.click("Tanks")
  expect line_text(tab, 1) == "Main tank 1,950.000 4.000 Stays aboard 1,820.406 129.594"

  // It's saved in the new form at the next change.
  enter(tab, "Lander name", "Tern II")
  tab.reload()
  expect headlines(tab) == ["43.831 kg", "129.594 kg", "167.654 kg"]
  expect tab.value("Lander name") == "Tern II" and tab.count(css(".alert")) == 0
}

test "the largest lander, with awkward names, is saved and opened again" {
  set_time_limit(120s)
  name: Name = "\u{feff}“Hop” \"\\\n\u{0}🚀"
  hops = List.filled(30, Phase { id: 0, name, delta_v: 50.1 })
  largest = largest_lander(Part { id: 0, name, unit_mass: 0.101 }, 2000, hops, some_stay: true)
  tab = open_lander(largest)
  tab.click("Save a copy")
  other = open_tab("/", browser: "other")
  open_file(other, "largest.json", tab.downloads()[0].body)
  expect headlines(other) == headlines(tab)
  expect json.decode<Lander>(stored_save(other) else "").equals_but_for_ids(largest)
}

test "a file that isn't a lander changes nothing" {
  tab = open_tab("/")
  open_file(tab, "other.json", `{"name":"Shopping"}`.bytes)
  expect tab.has_text(css(".toasts"), "That isn't a saved lander") and tab.is_disabled("Undo")
}

test "a file with a misspelled field is refused, and doesn't get a default in its place" {
  tab = open_tab("/")
  for field in ["unit_mass", "quantity", "leaves_after", "delta_v", "reserve", "estimated"] {
    misspelled = json.encode(samples.round_trip).replace("\"{field}\":", "\"{field}_\":")
    open_file(tab, "{field}.json", misspelled.bytes)
    expect headlines(tab) == example_headlines and tab.has_text(css(".toasts"), "{field}_")
  }
}

test "a saved copy that has lost a field is refused, and the message says which" {
  place = each("parts[0].unit_mass", "phases[4].delta_v", "terms.reserve", "terms.launch_limit")
  tab = open_tab("/")
  tab.click("Save a copy")
  cut = lander_file.without_field(tab.downloads()[0].text(), place)
  open_file(tab, "cut.json", cut.bytes)
  expect headlines(tab) == example_headlines and tab.is_disabled("Undo")
  expect tab.is_visible("That isn't a saved lander: \"{place}\": is needed")
}

test "a copy of the round trip is refused without any of its tanks' figures, or with a stranded burn" {
  file = lander_file.write(samples.round_trip)
  tab = open_tab("/")
  for place in ["tanks[0].size", "tanks[1].unusable", "phases[3].tank_id", "tanks"] {
    open_file(tab, "{place}.json", lander_file.without_field(file, place).bytes)
    expect tab.is_visible("That isn't a saved lander: \"{place}\": is needed")
    wait(20s)
  }

  open_file(tab, "edited.json", file.replace(`"tank_id": 6`, `"tank_id": 0`).bytes)
  expect tab.has_text(
    css(".toasts"),
    `"Ascent" would draw on "Descent stage" after that tank has left`,
  )
  expect headlines(tab) == example_headlines and tab.is_disabled("Undo")
}

test "an empty lander says what to do, and Undo brings the old one back" {
  tab = open_tab("/")
  start_new(tab, "Empty lander")
  expect headlines(tab) == ["1,500.000 kg", "1,000.000 kg", "1,500.000 kg"]
  expect tab.is_visible("Add a phase under Burns to see the lander fly.")
  for sheet in ["Burns", "Tanks", "Allowances", "Mass by phase"] { tab.click(sheet) }
  tab.click("Undo")
  expect headlines(tab) == example_headlines
}

test "a round trip makes a kilogram much dearer, and doesn't inherit another lander's ticks" {
  tab = open_tab("/")
  tab.click("Select Landing leg")
  expect tab.is_visible("Remove 1 part")
  start_new(tab, "Example: round trip")
  expect headlines(tab) == round_trip_headlines
  expect tab.texts(css("#kilogram .figure")) == ["6.437 kg at launch"]
  expect not tab.is_visible("Remove 1 part")
}

test "an open cell doesn't change a lander that another tab has opened since" {
  (tab, other) = (open_tab("/"), open_tab("/"))
  tab.double_click(cell(2, "Each, kg"))
  tab.type(css(".sheet input:not([type=checkbox])"), "1")
  start_new(other, "Example: round trip")
  expect tab.has_text(css(".workbook"), "“1” wasn't kept.")
  tab.press("enter")
  expect headlines(tab) == round_trip_headlines
}

test "Undo doesn't carry a tick back to a part of the lander before" {
  tab = open_tab("/")
  start_new(tab, "Example: round trip")
  tab.click("Select Descent stage frame")
  expect tab.is_visible("Remove 1 part")
  tab.click("Undo")
  expect not tab.is_visible("Remove 1 part")
}

test "a look at an example doesn't cost the lander that was being worked on" {
  tab = open_tab("/")
  enter(tab, "Tank size", "800")
  start_new(tab, "Example: round trip")
  tab.reload()
  expect tab.value("Tank size") == "800.000"
}

const ways_to_start: List<Text> = [
  "Empty lander",
  "Example: round trip",
  "Example: cargo lander",
  "Open",
]

fn start_by(tab: BrowserTab, way: Str) {
  if way == "Open" {
    open_file(tab, "skua.json", json.encode(Lander("Skua")).bytes)
  } else {
    start_new(tab, way)
  }
}

test "no way of starting afresh replaces someone's work until they agree" {
  way = each(ways_to_start)
  tab = open_tab("/")
  enter(tab, "Tank size", "800")
  work = stored_save(tab)
  start_by(tab, way)
  expect stored_save(tab) == work
  tab.click("Cancel")
  expect stored_save(tab) == work
  start_by(tab, way)
  tab.click("Replace")
  expect stored_save(tab) != work
  tab.click("Undo")
  expect stored_save(tab) == work
}

test "a lander that's still as New made it is replaced without a question" {
  tab = open_tab("/")
  for way in ways_to_start {
    name = tab.value("Lander name")
    start_by(tab, way)
    expect tab.value("Lander name") != name
  }
}
