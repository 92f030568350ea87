import test_tabs { BrowserTab, css, open_tab }
import ../reading { cell, enter, enter_cell, example_headlines, finish_cell, headlines, line_text }

with test_tabs

fn open_burns() -> BrowserTab {
  tab = open_tab("/")
  tab.click("Burns")
  tab
}

fn remove_line(tab: BrowserTab, line: Int) {
  tab.click(cell(line, 1))
  tab.click("Remove")
}

fn phase_count(tab: BrowserTab) -> Size { tab.count(css(".sheet tbody tr[aria-rowindex]")) }

test "every phase shows its propellant" {
  tab = open_burns()
  expect [1, 2, 3, 4, 5, 6].map(line => line_text(tab, line)) == [
    "Separation 0.0 318.0 1.0000 1,401.106 0.000 810.763 32.960",
    "Course trims 60.0 290.0 1.0218 1,368.146 29.128 781.635 20.700",
    "Orbit capture 860.0 318.0 1.3248 1,318.318 323.237 458.398 55.200",
    "Deorbit 25.0 318.0 1.0082 939.881 7.655 450.743 0.000",
    "Braking 1690.0 318.0 1.7380 932.226 395.863 54.880 3.000",
    "Touchdown 230.0 300.0 1.0830 533.363 40.880 14.000 110.000",
  ]
}

test "a longer burn costs payload, and a better engine wins it back" {
  tab = open_burns()
  enter_cell(tab, 5, 2, "1800")
  expect headlines(tab) == ["129.634 kg", "42.631 kg", "52.288 kg"]
  enter_cell(tab, 5, 3, "340")
  expect headlines(tab) == ["149.627 kg", "91.927 kg", "101.584 kg"]
}

test "the reserve and the unusable propellant count against the tank" {
  tab = open_burns()
  enter(tab, "Δv reserve", "26")
  expect tab.is_visible("The reserve must be from 0 to 25%.") and tab.is_disabled("Undo")
  enter(tab, "Δv reserve", "0")
  expect headlines(tab)[1] == "112.998 kg"
  enter(tab, "Unusable propellant", "0")
  expect headlines(tab)[1] == "148.302 kg"
}

test "a phase moves with what it releases, and the buttons follow it" {
  tab = open_burns()
  expect tab.is_disabled("Earlier")
  tab.click(cell(3, 1))
  tab.click("Earlier")
  expect headlines(tab)[0] == "146.441 kg"
  tab.click("Later")
  expect headlines(tab) == example_headlines
}

test "Touchdown can't be removed while the payload leaves after it" {
  tab = open_burns()
  remove_line(tab, 6)
  expect headlines(tab) == example_headlines and phase_count(tab) == 6 and tab.is_disabled("Undo")
}

test "Separation can't be removed while the launch adapter leaves after it" {
  tab = open_burns()
  remove_line(tab, 1)
  expect headlines(tab) == example_headlines and phase_count(tab) == 6 and tab.is_disabled("Undo")
}

test "removing a phase doesn't put its hardware back on later burns" {
  tab = open_burns()
  tab.click(cell(3, 1))
  tab.click("Remove")
  expect tab.is_visible("What left after Orbit capture now leaves after Course trims.")
  expect line_text(tab, 3) == "Deorbit 25.0 318.0 1.0082 939.881 7.655 450.743 0.000"
  expect headlines(tab)[0] == "331.326 kg"
}

test "the first phase's releases pass to the next, and the only one's stay aboard, with a notice" {
  tab = open_burns()
  tab.click("Remove")
  expect tab.is_visible("What left after Separation now leaves after Course trims.")
  expect tab.texts(cell(1, 8)) == ["53.660"]
  for _ in 0..5 { tab.click("Remove") }
  expect tab.is_visible("What left after Touchdown now stays aboard.")
  expect tab.value("It leaves after") == "Stays aboard"
}

test "every phase can be removed, and a new one added" {
  tab = open_burns()
  for _ in 0..6 { tab.click("Remove") }
  expect headlines(tab) == ["1,005.657 kg", "886.000 kg", "895.657 kg"]
  tab.click("Add phase")
  for key in ["shift+h", "o", "p"] { tab.press(key) }
  tab.press("enter")
  expect line_text(tab, 1) == "Hop 0.0 310.0 1.0000 604.343 0.000 14.000 0.000"
}

test "a half-typed cell is kept when another grid is opened" {
  tab = open_burns()
  tab.double_click(cell(5, 2))
  tab.type(css(".sheet input"), "1800")
  tab.click("Parts")
  expect headlines(tab)[0] == "129.634 kg"
}

test "an open cell doesn't undo what another tab does to its phase" {
  (tab, other) = (open_burns(), open_burns())
  tab.double_click(cell(5, 2))
  enter_cell(other, 5, 3, "340")
  finish_cell(tab, "1800")
  expect headlines(tab) == ["149.627 kg", "91.927 kg", "101.584 kg"]
  expect headlines(other) == headlines(tab)
}

test "an engine with no efficiency is refused, and a hopeless burn is off the scale" {
  tab = open_burns()
  enter_cell(tab, 5, 3, "0")
  expect tab.has_text(css(".workbook"), "from 50 to 10,000 s")
  tab.press("escape")
  enter_cell(tab, 5, 3, "50")
  enter_cell(tab, 5, 2, "8000")
  expect headlines(tab) == ["None", "Off the scale", "Off the scale"]
  expect line_text(tab, 1) == "Separation 0.0 318.0 1.0000 – – – 32.960"
}
