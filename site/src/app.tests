// What has to hold of the whole page. Each view's own tests are beside it.
import test_tabs { css, open_tab }
import ./rules/lander { Lander, Phase }
import ./rules/parts { Part }
import ./samples
import ./testing/opening { open_lander }
import ./testing/reading { headlines }

with test_tabs

test "the page fits a phone, and the grids that are typed in fit a laptop" {
  tab = open_tab("/")
  tab.resize(1280, 800)
  for sheet in ["Parts", "Burns", "Tanks"] {
    tab.click(sheet)
    expect not tab.overflows_horizontally(css(".sheet"))
  }

  tab.resize(390, 800)
  expect not tab.overflows_horizontally(css("[role=tablist]"))
  for sheet in ["Parts", "Burns", "Tanks", "Allowances", "Mass by phase"] {
    tab.click(sheet)
    expect not tab.overflows_horizontally(css("html"))
  }
}

test "every tooltip is on or inside something with a tooltip that the Tab key reaches" {
  tab = open_tab("/")
  reached = ":is(button, input, select, [tabindex='0'])[data-tip]"
  for sheet in ["Parts", "Burns", "Tanks", "Allowances", "Mass by phase"] {
    tab.click(sheet)
    expect tab.count(css("[data-tip]")) > 0
    expect tab.count(css("[data-tip]:not({reached}, {reached} *)")) == 0
  }
}

test "the heaviest parts that can be typed don't break any grid" {
  set_time_limit(120s)
  var heaviest = Lander("Heaviest")
  coast = heaviest.add_phase(Phase { id: 0, name: "Coast" })
  slab = Part { id: 0, name: "Slab", quantity: 9999, unit_mass: 1_000_000, leaves_after: coast }
  for _ in 0..2000 { heaviest.add_part(slab) }

  tab = open_lander(heaviest)
  for sheet in ["Burns", "Tanks", "Allowances", "Mass by phase"] { tab.click(sheet) }
  expect headlines(tab) == ["None", "1,000.000 kg", "−24,997,499,998,500.000 kg"]
}

test "random use doesn't break the page" {
  set_time_limit(5m)
  open_tab("/").run_random_steps(150)
}

test "random use doesn't break a lander with several tanks" {
  set_time_limit(5m)
  tab = open_lander(samples.round_trip)
  tab.click(each("Tanks", "Burns"))
  tab.run_random_steps(60)
}
