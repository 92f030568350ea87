// What has to hold of the whole page. Each view's own tests are beside it.
import test_tabs { css, open_tab }
import ./rules/lander { Lander, Phase }
import ./rules/parts { Part }
import ./samples
import ./testing/acting { add_list, type_keys }
import ./testing/opening { open_lander, start_new }
import ./testing/reading { cell, column_texts, headlines }

with test_tabs

// The figures were worked out apart from this code.
test "README.md's worked example gives the figures that it prints" {
  set_time_limit(120s)
  tab = open_tab("/")
  start_new(tab, "Empty lander")
  expect tab.value("Tank size") == "1000.000" and tab.value("Launch limit") == "1500.000"

  tab.click("Burns")
  for (name, delta_v) in [("Orbit capture", "850"), ("Landing", "1900")] {
    tab.click("Add phase")
    type_keys(tab, name, then: ["tab"])
    type_keys(tab, delta_v, then: ["enter"])
  }

  expect column_texts(tab, "Isp, s") == ["310.0", "310.0"]

  tab.click("Parts")
  rows = """
    Frame, Structure, Layout, Stays aboard, 1, 200
    Engine, Propulsion, Weighed, Stays aboard, 1, 100
    Solar wing, Power, Estimated, Orbit capture, 2, 16
    """
  add_list(tab, rows)
  expect tab.texts(css(".dry-sum"))
    == ["332.000 kg as typed + 38.000 kg of growth = 370.000 kg dry"]

  tab.type("Booked payload", "250")
  tab.press("enter")
  booked: List<Text> = ["255.652 kg", "133.967 kg", "13.967 kg"]
  expect headlines(tab) == booked and tab.is_visible("Fits, with 5.652 kg to spare")

  tab.click(cell(2, "Each, kg"))
  type_keys(tab, "220", then: ["enter"])
  expect headlines(tab) == ["232.652 kg", "100.135 kg", "−42.865 kg"]
  expect tab.is_visible("Overbooked by 17.348 kg")
  tab.click("Undo")
  expect headlines(tab) == booked
}

test "the page fits a phone, and the grids that are typed in fit a laptop" {
  tab = open_tab("/")
  tab.resize(1280, 800)
  for sheet in ["Parts", "Burns", "Tanks"] {
    tab.click(sheet)
    expect not tab.overflows_horizontally(css(".sheet"))
  }

  tab.resize(390, 800)
  expect not tab.overflows_horizontally(css("[role=tablist]"))
  for sheet in ["Parts", "Burns", "Tanks", "Allowances", "Mass by phase"] {
    tab.click(sheet)
    expect not tab.overflows_horizontally(css("html"))
  }
}

test "every tooltip is on or inside something with a tooltip that the Tab key reaches" {
  tab = open_tab("/")
  reached = ":is(button, input, select, [tabindex='0'])[data-tip]"
  for sheet in ["Parts", "Burns", "Tanks", "Allowances", "Mass by phase"] {
    tab.click(sheet)
    expect tab.count(css("[data-tip]")) > 0
    expect tab.count(css("[data-tip]:not({reached}, {reached} *)")) == 0
  }
}

test "the heaviest parts that can be typed don't break any grid" {
  set_time_limit(120s)
  var heaviest = Lander("Heaviest")
  coast = heaviest.add_phase(Phase { id: 0, name: "Coast" })
  slab = Part { id: 0, name: "Slab", quantity: 9999, unit_mass: 1_000_000, leaves_after: coast }
  for _ in 0..2000 { heaviest.add_part(slab) }

  tab = open_lander(heaviest)
  for sheet in ["Burns", "Tanks", "Allowances", "Mass by phase"] { tab.click(sheet) }
  expect headlines(tab) == ["None", "1,000.000 kg", "−24,997,499,998,500.000 kg"]
}

test "random use doesn't break the page" {
  set_time_limit(5m)
  open_tab("/").run_random_steps(150)
}

test "random use doesn't break a lander with several tanks" {
  set_time_limit(5m)
  tab = open_lander(samples.round_trip)
  tab.click(each("Tanks", "Burns"))
  tab.run_random_steps(60)
}
