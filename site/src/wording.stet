// How numbers and lists are written on the page.
import ./rules/units { Grams }

// The kilograms and the grams, as in ("−1,250", ".040").
pub fn split_kg(grams: Grams) -> (Text, Text) {
  sign = if grams < 0 { "−" } else { "" }
  ("{sign}{(grams.abs() / 1000).with_commas()}", ".{(grams.abs() % 1000).zero_pad(3)}")
}

pub fn exact_kg(grams: Grams) -> Text {
  (whole, fraction) = split_kg(grams)
  "{whole}{fraction} kg"
}

expect exact_kg(1_250_040) == "1,250.040 kg"
expect exact_kg(-1) == "−0.001 kg"

// Kilograms to the nearest in the last place, for where the grams would be clutter.
pub fn rounded(grams: Grams, places: Int = 1) -> Text {
  step = 10.pow(3 - places)
  (whole, fraction) = split_kg((grams + step / 2).floor_div(step) * step)
  if places == 0 { whole } else { "{whole}{fraction.first_bytes(places + 1)}" }
}

expect [rounded(999_950), rounded(2_564, 2), rounded(1_499, 0)] == ["1,000.0", "2.56", "1"]

// Drops a decimal's trailing zeros.
pub fn trimmed(number: Str) -> Text {
  var text: Text = number
  while text.has('.') and (text.ends_with("0") or text.ends_with(".")) {
    text.truncate(text.size - 1)
  }

  text
}

expect ["100.000", "0.650", "0.0", "100"].map(number => trimmed(number))
  == ["100", "0.65", "0", "100"]

// A part of a whole, in percent, for the length of a bar.
pub fn share(part: Int, whole: Int) -> F64 {
  if whole == 0 { 0.0 } else { 100.0 * F64(part) / F64(whole) }
}

pub fn list_all(names: [Text]) -> Text {
  if names.size <= 2 { return names.join(" and ") }
  "{names[..names.size - 1].join(", ")} and {names[names.size - 1]}"
}

// For a message: the first three names, and then how many more there are.
pub fn up_to_three(names: [Text]) -> Text {
  if names.size <= 3 { return list_all(names) }
  list_all(names[..3] + ["{(names.size - 3).with_commas()} more"])
}

// For a caption, where the count takes the second name's place.
pub fn up_to_two(names: [Text]) -> Text {
  if names.size <= 2 { return list_all(names) }
  list_all([names[0], "{names.size - 1} more"])
}

test up_to_three {
  ["Leg"]                        => "Leg"
  ["Leg", "Arm"]                 => "Leg and Arm"
  ["Leg", "Arm", "Tank"]         => "Leg, Arm and Tank"
  ["Leg", "Arm", "Tank", "Dish"] => "Leg, Arm, Tank and 1 more"
}

test up_to_two {
  ["Leg"]                => "Leg"
  ["Leg", "Arm"]         => "Leg and Arm"
  ["Leg", "Arm", "Tank"] => "Leg and 2 more"
}

test "only a message's count has a comma" {
  bolts: List<Text> = List.filled(2000, "Bolt")
  expect up_to_three(bolts) == "Bolt, Bolt, Bolt and 1,997 more"
  expect up_to_two(bolts) == "Bolt and 1999 more"
}
