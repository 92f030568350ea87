import json
import random
import test_tabs { css, open_tab, wait }
import ./rules/lander { Lander, Phase }
import ./rules/parts { Part }
import ./rules/tanks { Tank }
import ./samples
import ./testing/acting { add_list, enter }
import ./testing/odd_landers { largest_lander }
import ./testing/opening { open_lander, store_save }
import ./testing/reading { example_headlines, headlines }

with test_tabs

test "the example's capacity and margins show at once" {
  tab = open_tab("/")
  expect headlines(tab) == example_headlines
  expect tab.texts(css(":is(#capacity, #tank, #launch) .note"))
    == ["The launch limit is reached first.", "810.763 kg of propellant", "1,401.106 kg at launch"]
  expect tab.is_visible("Fits, with 38.496 kg to spare")
}

test "the reported capacity fits, and one more gram doesn't" {
  tab = open_tab("/")
  enter(tab, "Booked payload", "148.496")
  expect tab.is_visible("Fits, with 0.000 kg to spare") and tab.count(css(".summary .over")) == 0
  enter(tab, "Booked payload", "148.497")
  expect tab.is_visible("Overbooked by 0.001 kg") and tab.count(css("#launch .over")) == 1
  enter(tab, "Booked payload", "150")
  expect headlines(tab) == ["148.496 kg", "26.478 kg", "−3.865 kg"]
}

test "a smaller tank becomes the bottleneck, and a small launcher leaves no room at all" {
  tab = open_tab("/")
  enter(tab, "Tank size", "800")
  expect headlines(tab) == ["103.139 kg", "−10.763 kg", "98.894 kg"]
  expect tab.is_visible("The tank fills up first.")
  enter(tab, "Launch limit", "0")
  expect headlines(tab) == ["None", "−10.763 kg", "−1,401.106 kg"]
}

test "a gauge shows how much of its limit is used, or where the limit was passed" {
  tab = open_tab("/")
  expect (tab.attribute(css("#tank .gauge div"), "style") else "").contains("90.08")
  expect (tab.attribute(css("#launch .gauge div"), "style") else "").contains("93.40")
  enter(tab, "Tank size", "800")
  expect (tab.attribute(css("#tank .gauge.over div"), "style") else "").contains("98.67")
}

test "a limit that isn't a mass is turned down" {
  tab = open_tab("/")
  for text in ["lots", "", "900.0001", "1000000.001", "-3"] {
    enter(tab, "Tank size", text)
    expect tab.value("Tank size") == "900.000" and tab.is_disabled("Undo")
  }

  expect tab.has_text(css(".toasts"), "Tank size must be from 0 to 1,000,000 kg.")
}

test "a change can be undone and redone, and outlasts a reload" {
  tab = open_tab("/")
  enter(tab, "Lander name", "Petrel")
  enter(tab, "Tank size", "800")
  tab.click("Undo")
  expect headlines(tab) == example_headlines and tab.value("Tank size") == "900.000"
  tab.press("control+shift+z")
  tab.reload()
  expect headlines(tab)[0] == "103.139 kg" and tab.value("Lander name") == "Petrel"
}

test "Undo goes back 200 steps, and none after a reload" {
  set_time_limit(5m)
  tab = open_lander(Lander("Empty"))
  for step in 1..=201 { enter(tab, "Lander name", "Mark {step}") }
  tab.focus("Save a copy")
  for _ in 0..200 { tab.press("control+z") }
  expect tab.value("Lander name") == "Mark 1" and tab.is_disabled("Undo")
  tab.click("Redo")
  tab.reload()
  expect tab.value("Lander name") == "Mark 2"
    and tab.is_disabled("Undo")
    and tab.is_disabled("Redo")
}

test "two tabs keep each other's changes, and can't undo them" {
  first = open_tab("/")
  second = open_tab("/")
  enter(first, "Tank size", "800")
  enter(second, "Booked payload", "150")
  expect headlines(first) == ["103.139 kg", "−73.522 kg", "−3.865 kg"]
  expect headlines(second) == headlines(first) and first.is_disabled("Undo")
}

test "a damaged save is reported" {
  tab = open_tab("/")
  store_save(tab, "\{")
  tab.reload()
  expect tab.has_text(css(".alert"), "can't be read") and headlines(tab) == example_headlines
}

test "a damaged save can be downloaded, to be mended" {
  tab = open_tab("/")
  store_save(tab, "\{")
  tab.reload()
  tab.click("Download what was saved")
  expect tab.downloads()[0].text() == "\{"
  tab.click("Discard it")
  tab.click("Discard")
  expect tab.count(css(".alert")) == 0
  tab.reload()
  expect tab.count(css(".alert")) == 0
}

test "whatever can't be read stays on offer through edits and reloads, until it's discarded" {
  sound = json.encode(samples.round_trip)
  damaged = each(
    "{sound.first_bytes(900)}",
    sound.replace(`"quantity":4`, `"quantity":-4`),
    sound.replace(`"thermal"`, `"life_support"`),
  )

  tab = open_tab("/")
  store_save(tab, damaged)
  enter(tab, "Tank size", "800")
  expect tab.is_visible("Download what was saved")
  tab.reload()
  tab.click("Download what was saved")
  expect tab.downloads()[0].text() == damaged
  tab.click("Discard it")
  tab.click("Discard")
  expect not tab.is_visible("Download what was saved")
  tab.reload()
  expect not tab.is_visible("Download what was saved") and tab.value("Tank size") == "800.000"
}

test "of two saves that couldn't be read, the later one is downloaded" {
  tab = open_tab("/")
  for (damaged, payload) in [(`{"name":"one"`, "120"), (`{"name":"two"`, "130")] {
    store_save(tab, damaged)
    tab.reload()
    enter(tab, "Booked payload", payload)
  }

  tab.click("Download what was saved")
  tab.reload()
  tab.click("Download what was saved")
  expect tab.downloads().map(file => file.text()) == [`{"name":"two"`, `{"name":"two"`]
  tab.click("Discard it")
  tab.click("Discard")
  expect tab.count(css(".alert")) == 0
}

test "through any damage, edits, reloads and discards, the latest unreadable save is on offer" {
  set_time_limit(3m)
  var rng = random.new(each(1, 2, 3))
  tab = open_tab("/")
  var latest: Text? = none
  for step in 1..=24 {
    match rng.below(8) {
      0..=2 => {
        damaged = ["\{", "[", "", "Step {step}"][rng.below(4)]
        store_save(tab, damaged)
        latest = damaged
      }
      3..=5 => enter(tab, "Booked payload", "{step}")
      6 => tab.reload()
      else => if latest.take() is not none {
        tab.click("Discard it")
        tab.click("Discard")
      }
    }

    expect tab.count(css(".alert")) == if latest is none { 0 } else { 1 }
    if latest is some(text) {
      // Chromium drops a page's downloads after ten in a second.
      wait(2s)
      tab.click("Download what was saved")
      expect tab.downloads().last()?.text() == text
    }
  }
}

test "the latest is found among the unreadable saves that the page used to let pile up" {
  tab = open_tab("/")
  tab.store(:unsent, "lander.unread", "Save 1")
  for number in 2..=10 {
    tab.store(:unsent, "lander.unread.{number}", "Save {number}")
  }

  tab.click("Download what was saved")
  expect tab.downloads()[0].text() == "Save 10"
  tab.click("Discard it")
  tab.click("Discard")
  expect tab.stored_keys(:unsent).is_empty()
}

test "the page fits a phone, and the grids that are typed in fit a laptop" {
  tab = open_tab("/")
  tab.resize(1280, 800)
  for sheet in ["Parts", "Burns", "Tanks"] {
    tab.click(sheet)
    expect not tab.overflows_horizontally(css(".sheet"))
  }

  tab.resize(390, 800)
  expect not tab.overflows_horizontally(css("[role=tablist]"))
  for sheet in ["Parts", "Burns", "Tanks", "Allowances", "Mass by phase"] {
    tab.click(sheet)
    expect not tab.overflows_horizontally(css("html"))
  }
}

test "every tooltip is on or inside something with a tooltip that the Tab key reaches" {
  tab = open_tab("/")
  reached = ":is(button, input, select, [tabindex='0'])[data-tip]"
  for sheet in ["Parts", "Burns", "Tanks", "Allowances", "Mass by phase"] {
    tab.click(sheet)
    expect tab.count(css("[data-tip]")) > 0
    expect tab.count(css("[data-tip]:not({reached}, {reached} *)")) == 0
  }
}

test "the largest lander takes its last part, far down the grid, and then no more" {
  set_time_limit(120s)
  hops = List.filled(30, Phase { id: 0, name: "Hop", delta_v: 50 })
  var largest = largest_lander(Part { id: 0, name: "Bolt", unit_mass: 0.101 }, 1999, hops)
  for at in 1..8 {
    tank_id = largest.add_tank(Tank {
      id: 0,
      name: "Tank",
      size: 50,
      unusable: 1,
      leaves_after: largest.phases[at * 4].id,
    })

    for place in at * 4 - 3..=at * 4 {
      largest.replace_phase(Phase { ..largest.phases[place], tank_id })
    }
  }

  tab = open_lander(largest)
  expect tab.texts(css(".dry-sum"))
    == ["201.899 kg as typed + 51.974 kg of growth = 253.873 kg dry"]

  // A list that only partly fits adds nothing, so there's still room for one part.
  add_list(tab, "Nut, Other, Weighed, , 1, 1\nWasher, Other, Weighed, , 1, 1")
  tab.click("Cancel")
  expect tab.has_text(css(".dry-sum"), "= 253.873 kg dry")
  tab.click("Add part")
  expect tab.is_focused(css(".sheet input:not([type=checkbox])"))
  tab.press("escape")
  tab.click("Add part")
  expect tab.is_visible("A lander can have up to 2,000 parts.")
}

test "the heaviest parts that can be typed don't break any grid" {
  set_time_limit(120s)
  var heaviest = Lander("Heaviest")
  coast = heaviest.add_phase(Phase { id: 0, name: "Coast" })
  slab = Part { id: 0, name: "Slab", quantity: 9999, unit_mass: 1_000_000, leaves_after: coast }
  for _ in 0..2000 { heaviest.add_part(slab) }

  tab = open_lander(heaviest)
  for sheet in ["Burns", "Tanks", "Allowances", "Mass by phase"] { tab.click(sheet) }
  expect headlines(tab) == ["None", "1,000.000 kg", "−24,997,499,998,500.000 kg"]
}

test "random use doesn't break the page" {
  set_time_limit(5m)
  open_tab("/").run_random_steps(150)
}

test "random use doesn't break a lander with several tanks" {
  set_time_limit(5m)
  tab = open_lander(samples.round_trip)
  tab.click(each("Tanks", "Burns"))
  tab.run_random_steps(60)
}
