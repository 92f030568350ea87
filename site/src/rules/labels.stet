// The labels that phases, tanks and other choices go by. A label has to tell its phase or tank
// apart, so if any two would be alike, they're all numbered.
//
// A label is found again by one of three rules, which each return its place:
// - `label_offered` is for one that the page itself offered in a list, so it has to be exact.
// - `label_imported` is for a cell of Paste a list. It has to be whole, but may be in any case.
// - `label_typed` is for keys that are typed in a grid, and is the only one that may be cut short.
//
// Stet's grid matches a cell that's pasted into it, and hands on the label that it had offered.
import unicode

pub fn can_be_told_apart(labels: [Text]) -> Bool {
  claim if result {
    every at, label in labels {
      every earlier in 0..at { labels[earlier] != label }
    }
  }

  keys = labels.map(label => key_of(label))
  Set.of(keys).size == keys.size
}

pub fn label_offered(labels: [Text], offered: Str) -> Size? {
  claim (result is none) == every label in labels { label != offered }
  claim if result is some(at) { at < labels.size and labels[at] == offered }

  labels.find_where(label => label == offered)
}

// Spaces around a label don't count, but those within it do.
pub fn label_imported(labels: [Text], cell: Str) -> Size? {
  key = unicode.name_key(cell)
  labels.find_where(label => unicode.name_key(label) == key)
}

// It's the label that's spelled out, or else the only one that begins that way.
pub fn label_typed(labels: [Text], typed: Str) -> Size? {
  key = key_of(typed)
  if key.is_empty() { return none }
  key_meant(labels.map(label => key_of(label)), key)
}

fn key_meant(keys: [Text], typed: Str) -> Size? {
  claim if keys.any(key => key == typed) {
    result is some(at) and keys[at] == typed
  } else {
    (result is not none) == (keys.count(key => key.starts_with(typed)) == 1)
  }

  // Nothing is chosen that wasn't typed, and there's never a guess between two.
  claim if result is some(at) {
    at < keys.size
      and keys[at].starts_with(typed)
      and (keys[at] == typed
        or every other, key in keys { other == at or not key.starts_with(typed) })
  }

  if keys.find_where(key => key == typed) is some(spelled) { return spelled }
  if keys.count(key => key.starts_with(typed)) != 1 { return none }
  keys.find_where(key => key.starts_with(typed))
}

test "a label is typed in any case or spacing, and whole if it begins another" {
  labels: List<Text> = ["Hop 2", "Hop", "Étape  finale"]
  for (typed, place) in [("hop", 1), ("HOP ", 1), ("hop 2", 0), ("é", 2), ("étape fi", 2)] {
    expect label_typed(labels, typed) == place
  }

  for typed in ["ho", "hop 3", "finale", "e"] { expect label_typed(labels, typed) is none }
  expect label_typed(["Main tank"], " ") is none and label_typed([], "a") is none
}

test "each rule accepts more than the one before" {
  labels: List<Text> = ["Deorbit", "Orbit capture"]
  for (text, offered, imported) in [
    ("Orbit capture", true, true),
    ("orbit CAPTURE", false, true),
    (" Orbit capture ", false, true),
    ("Orbit  capture", false, false),
    ("Orbit", false, false),
  ] {
    expect (label_offered(labels, text) == 1) == offered
    expect (label_imported(labels, text) == 1) == imported
    expect label_typed(labels, text) == 1
  }
}

fn key_of(label: Str) -> Text { as_seen(unicode.name_key(label)) }

// A browser draws a run of spaces as one, and some characters not at all.
fn as_seen(text: Str) -> Text {
  var visible = ""
  for char in text.chars {
    if not unicode.is_default_ignorable(char) { visible.push_char(char) }
  }

  unicode.words(visible).join(" ")
}

pub fn with_number(number: Size, name: Str) -> Text {
  // The number can be read back, whatever the name begins with.
  claim '0' <= result[0] <= '9'
  claim value_of_digits(result.bytes[..result.bytes.skip(0, ascii_set("0123456789"))], 10) == number

  label = "{number}. {name}"
  proof number_reads_back_at(label, 0, number)
  label
}
