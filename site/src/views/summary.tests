import test_tabs { css, open_tab }
import ../rules/lander { Lander }
import ../testing/acting { enter }
import ../testing/odd_landers { open_with }
import ../testing/opening { open_lander }
import ../testing/reading { example_headlines, headlines, limit_note, round_trip_headlines }

with test_tabs

test "the example's capacity and margins show at once" {
  tab = open_tab("/")
  expect headlines(tab) == example_headlines
  expect tab.texts(css(":is(#capacity, #tank, #launch) .note"))
    == ["The launch limit is reached first.", "810.763 kg of propellant", "1,401.106 kg at launch"]
  expect tab.is_visible("Fits, with 38.496 kg to spare")
}

test "the reported capacity fits, and one more gram doesn't" {
  tab = open_tab("/")
  enter(tab, "Booked payload", "148.496")
  expect tab.is_visible("Fits, with 0.000 kg to spare") and tab.count(css(".summary .over")) == 0
  enter(tab, "Booked payload", "148.497")
  expect tab.is_visible("Overbooked by 0.001 kg") and tab.count(css("#launch .over")) == 1
  enter(tab, "Booked payload", "150")
  expect headlines(tab) == ["148.496 kg", "26.478 kg", "−3.865 kg"]
}

test "a smaller tank becomes the bottleneck, and a small launcher leaves no room at all" {
  tab = open_tab("/")
  enter(tab, "Tank size", "800")
  expect headlines(tab) == ["103.139 kg", "−10.763 kg", "98.894 kg"]
  expect tab.is_visible("The tank fills up first.")
  enter(tab, "Launch limit", "0")
  expect headlines(tab) == ["None", "−10.763 kg", "−1,401.106 kg"]
}

test "a gauge shows how much of its limit is used, or where the limit was passed" {
  tab = open_tab("/")
  expect (tab.attribute(css("#tank .gauge div"), "style") else "").contains("90.08")
  expect (tab.attribute(css("#launch .gauge div"), "style") else "").contains("93.40")
  enter(tab, "Tank size", "800")
  expect (tab.attribute(css("#tank .gauge.over div"), "style") else "").contains("98.67")
}

test "a limit that isn't a mass is turned down" {
  tab = open_tab("/")
  for text in ["lots", "", "900.0001", "1000000.001", "-3"] {
    enter(tab, "Tank size", text)
    expect tab.value("Tank size") == "900.000" and tab.is_disabled("Undo")
  }

  expect tab.has_text(css(".toasts"), "Tank size must be from 0 to 1,000,000 kg.")
}

test "each of several tanks has its own named margin and size, and nothing is pooled" {
  tab = open_with(:round_trip)
  expect headlines(tab) == round_trip_headlines
    and limit_note(tab) == "Ascent stage fills up first."
  expect tab.texts(css("#tank h2")) == ["Descent stage margin", "Ascent stage margin"]
  expect tab.texts(css("#tank .note")) == ["1,582.843 kg of propellant", "288.397 kg of propellant"]
  expect tab.value("Descent stage size") == "1700.000"
    and tab.value("Ascent stage size") == "310.000"
  tab.click("Burns")
  expect not tab.is_visible("Tank size") and not tab.is_visible("Unusable propellant")
}

test "one full tank sets the capacity, however much room the other has" {
  tab = open_with(:round_trip)
  enter(tab, "Ascent stage size", "288.397")
  expect headlines(tab) == ["20.000 kg", "117.157 kg", "0.000 kg", "116.820 kg"]
  expect tab.is_visible("Fits, with 0.000 kg to spare")
  enter(tab, "Ascent stage size", "288.396")
  expect tab.is_visible("Overbooked by 0.001 kg") and tab.count(css("#tank .over")) == 1
  tab.type("It leaves after", "Landing")
  expect headlines(tab) == ["96.620 kg", "164.426 kg", "30.659 kg", "194.749 kg"]
  expect limit_note(tab) == "The launch limit is reached first."
  enter(tab, "Ascent stage size", "250")
  expect headlines(tab) == ["None", "164.426 kg", "−7.737 kg", "194.749 kg"]
}

test "limits that are reached together are all named" {
  tab = open_with(:round_trip)
  enter(tab, "Ascent stage size", "288.397")
  enter(tab, "Descent stage size", "1582.843")
  expect limit_note(tab) == "Descent stage and Ascent stage fill up first."
  enter(tab, "Launch limit", "2633.18")
  expect limit_note(tab)
    == "Descent stage and Ascent stage fill up just as the launch limit is reached."
}

test "eight tanks with long names can be read on a phone and beside the grids" {
  var lander = Lander("Crowded")
  for _ in 0..7 {
    lander.add_tank(Tank {
      id: 0,
      name: "Monomethylhydrazine_for_the_attitude_thrusters, aft",
      size: 1_000_000,
    })
  }

  tab = open_lander(lander)
  expect tab.texts(css("#tank h2"))[0] == "1. Main tank margin" and headlines(tab).size == 10
  for width in [320, 390, 1280] {
    tab.resize(width, 800)
    expect not tab.overflows_horizontally(css("html"))
    expect not tab.overflows_horizontally(css(".summary"))
  }
}
