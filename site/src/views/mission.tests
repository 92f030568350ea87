import test_tabs { BrowserTab, css, open_tab }
import ../testing/acting { enter, refusal_of, set_release }
import ../testing/odd_landers { open_with }
import ../testing/opening { open_sheet }
import ../testing/reading { cell, headlines }

with test_tabs

test "the chart gives each phase's mass, burn and release, on the launch limit's scale" {
  tab = open_tab("/")
  expect tab.texts(css(".phase")) == [
    "1,401 Separation releases 33.0",
    "1,368 Course trims burns 29.1 releases 20.7",
    "1,318 Orbit capture burns 323.2 releases 55.2",
    "940 Deorbit burns 7.7",
    "932 Braking burns 395.9 releases 3.0",
    "533 Touchdown burns 40.9 releases 110.0",
  ]

  // At launch, the layers reach 1,401, 590 and 480 of the 1,500 kg.
  for (layer, start) in [("propellant", "V6.6 "), ("payload", "V60.6 "), ("hardware", "V68.0 ")] {
    expect (tab.attribute(css(".plot .{layer}"), "d") else "").starts_with("M0 100 {start}")
  }
}

test "a broken launch limit is drawn across the lander's mass" {
  tab = open_tab("/")
  enter(tab, "Launch limit", "700.55")
  (plot, line) = (tab.bounding_box(css(".plot")), tab.bounding_box(css(".limit.over")))
  expect (line.y - (plot.y + plot.height / 2.0)).abs() <= 1.5
}

test "the close-up starts on the largest burn, and follows a choice until that phase goes" {
  tab = open_tab("/")
  braking =
    "Braking Burns 395.9 kg for 1690 m/s, leaving 54.9 kg in the tank. Then releases Drop camera."
  expect tab.texts(css(".caption")) == [braking]
  expect (tab.attribute(css(".before"), "style") else "").contains("inset(50%")
  expect (tab.attribute(css(".after"), "style") else "").contains("inset(94%")

  tab.click("Show Separation")
  expect tab.texts(css(".caption p"))
    == ["Coasts with 810.8 kg in the tank. Then releases Launch adapter."]

  set_release(tab, "Launch adapter", "Course trims")
  tab.click(cell(1, "Phase"))
  tab.click("Remove")
  expect tab.texts(css(".caption")) == [braking]
}

test "the close-up is of the phase's own tank, and the chart counts what goes with it as released" {
  tab = open_with(:staged)
  tab.click("Show Trim")
  expect tab.texts(css(".caption p"))
    == ["Burns 8.8 kg for 100 m/s, leaving 1.5 kg in Total. Then releases Total and Pod."]
  expect (tab.attribute(css(".before"), "style") else "").contains("inset(48%")
  expect (tab.attribute(css(".after"), "style") else "").contains("inset(93%")
  expect tab.texts(css(".phase"))[1] == "272 Trim burns 8.8 releases 11.5"
  tab.click("Show Rest")
  expect tab.texts(css(".caption p")) == ["Coasts with 0.0 kg in Total."]
}

test "the drawing has the payload only while it's aboard" {
  tab = open_tab("/")
  tab.type("It leaves after", "Orbit capture")
  tab.click("Show Orbit capture")
  expect tab.attribute(css(".close-up rect"), "class") == some("payload")
  tab.click("Show Deorbit")
  expect tab.attribute(css(".close-up rect"), "class") == some("payload gone")
}

fn close_up(tab: BrowserTab) -> Text { tab.texts(css(".caption p")).join("") }

test "the close-up names the payload last, and a refusal names it first" {
  tab = open_sheet("Burns")
  tab.type("It leaves after", "Braking")
  tab.click("Show Braking")
  expect close_up(tab).ends_with("Then releases Drop camera and Customer payload.")
  expect refusal_of(tab, 5)
    == "Braking can't be removed while Customer payload and Drop camera leave after it. "
      + "Give them another phase, or let them stay aboard, first."
  expect headlines(tab) == ["160.823 kg", "110.898 kg", "120.555 kg"]

  set_release(tab, "Primary structure", "Braking")
  expect close_up(tab).ends_with("Then releases Primary structure and 2 more.")
  expect refusal_of(tab, 5)
    .contains("while Customer payload, Primary structure and Drop camera leave after it.")
  expect headlines(tab) == ["167.815 kg", "127.482 kg", "137.139 kg"]
}
