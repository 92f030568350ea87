import test_tabs { BrowserTab, css, open_tab, wait }
import ../testing/acting { add_list, enter }
import ../testing/odd_landers { OddLander, open_with }
import ../testing/reading { example_headlines, headlines, masses, under }

with test_tabs

fn costs(column: Str) -> Text { ".costs {under(column)}" }
fn cost_texts(tab: BrowserTab, column: Str) -> Text { tab.texts(css(costs(column))).join(" ") }

test "a kilogram costs more the later it leaves" {
  tab = open_tab("/")
  expect tab.texts(css("#kilogram .figure")) == ["2.569 kg at launch"]
  expect tab.texts(css("#kilogram .note"))
    == ["If it stays aboard, it takes 1.569 kg of propellant."]
  expect cost_texts(tab, "At launch") == "1.000 1.022 1.354 1.365 2.372 2.569 2.569"
  expect cost_texts(tab, "Payload lost") == "0.389 0.398 0.527 0.531 0.923 1.000 1.000"
}

test "a kilogram that stays with the descent stage takes no room in the full ascent stage" {
  tab = open_with(:round_trip)
  expect masses(tab, costs("At launch"))[2..4] == [2542, 4762]
  expect masses(tab, costs("Payload lost"))[2..4] == [0, 569]
}

test "a bar has a piece for each burn, in proportion" {
  tab = open_tab("/")
  hardware = tab.bounding_box(css("#kilogram .hardware")).width
  braking = tab.bounding_box(css("#kilogram [data-tip='Braking: 0.799 kg']")).width
  expect (braking / hardware - 0.799).abs() < 0.005
  tab.hover(css("#kilogram .hardware"))
  wait(1s)
  expect tab.is_visible("The hardware: 1.000 kg")
}

test "the keyboard can find what a kilogram adds to each burn" {
  tab = open_tab("/")
  tab.focus("Launch limit")
  tab.press("tab")
  wait(1s)
  expect tab.texts(css("[role=tooltip]")) == [
    "The hardware: 1.000 kg · Course trims: 0.055 kg · Orbit capture: 0.617 kg · "
      + "Deorbit: 0.015 kg · Braking: 0.799 kg · Touchdown: 0.083 kg",
  ]
}

test "more mass eats the payload margin, and trying it doesn't change the lander" {
  tab = open_tab("/")
  tab.type("Add more", "50")
  expect tab.is_visible("What 50 more kilograms would cost")
  expect cost_texts(tab, "Payload margin left")
    == "19.033 18.609 12.149 11.933 −7.671 −11.504 −11.504"

  // 19.033 kg is 49.4% of the 38.496 kg that there was.
  expect (tab.attribute(css("[aria-rowindex='2'] .track span"), "style") else "").contains("49.4")
  expect headlines(tab) == example_headlines and tab.is_disabled("Undo")
  enter(tab, "Tank size", "10")
  expect tab.count(css(".costs td", text: "Nothing fits")) == 7
}

fn add_ballast(tab: BrowserTab, kilograms: Int, release: Str) {
  add_list(tab, "Ballast, Other, Weighed, {release}, 1, {kilograms}")
}

test "each row's cost is what the margins show once that mass is really added" {
  set_time_limit(120s)
  tab = open_with(each(OddLander.all))
  tab.type("Add more", "7")
  (capacity, launch_margin) = (masses(tab, "#capacity")[0], masses(tab, "#launch")[0])
  at_launch = masses(tab, costs("At launch"))
  payload_lost = masses(tab, costs("Payload lost"))
  margin_left = tab.texts(css(costs("Payload margin left")))
  releases = tab.texts(css("#capacity option"))
  expect tab.texts(css(costs("If it leaves after"))) == releases
  for at, release in releases {
    add_ballast(tab, 7, release)
    expect masses(tab, "#launch") == [launch_margin - at_launch[at]]
    expect masses(tab, "#capacity") == [capacity - payload_lost[at]]
    expect tab.is_visible("Fits, with {margin_left[at]} kg to spare")
    tab.click("Undo")
  }

  one_more = masses(tab, "#kilogram")[0]
  add_ballast(tab, 1, "Stays aboard")
  expect masses(tab, "#launch") == [launch_margin - one_more]
}
