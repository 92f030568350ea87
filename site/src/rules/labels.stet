// A label has to tell its phase or tank apart in a list or a pasted cell, so if any two would be
// alike, they're all numbered.
import unicode

pub fn can_be_told_apart(labels: [Text]) -> Bool {
  claim if result {
    every at, label in labels {
      every earlier in 0..at { labels[earlier] != label }
    }
  }

  keys = labels.map(label => key_of(label))
  Set.of(keys).size == keys.size
}

// Returns the place of the label that's spelled out, or else of the only one that begins that way.
pub fn label_typed(labels: [Text], typed: Str) -> Size? {
  key = key_of(typed)
  if key.is_empty() { return none }
  key_meant(labels.map(label => key_of(label)), key)
}

fn key_meant(keys: [Text], typed: Str) -> Size? {
  claim if keys.any(key => key == typed) {
    result is some(at) and keys[at] == typed
  } else {
    (result is not none) == (keys.count(key => key.starts_with(typed)) == 1)
  }

  // Nothing is chosen that wasn't typed, and there's never a guess between two.
  claim if result is some(at) {
    at < keys.size
      and keys[at].starts_with(typed)
      and (keys[at] == typed
        or every other, key in keys { other == at or not key.starts_with(typed) })
  }

  if keys.find_where(key => key == typed) is some(spelled) { return spelled }
  if keys.count(key => key.starts_with(typed)) != 1 { return none }
  keys.find_where(key => key.starts_with(typed))
}

test "a label is typed in any case or spacing, and whole if it begins another" {
  labels: List<Text> = ["Hop 2", "Hop", "Étape  finale"]
  for (typed, place) in [("hop", 1), ("HOP ", 1), ("hop 2", 0), ("é", 2), ("étape fi", 2)] {
    expect label_typed(labels, typed) == place
  }

  for typed in ["ho", "hop 3", "finale", "e"] { expect label_typed(labels, typed) is none }
  expect label_typed(["Main tank"], " ") is none and label_typed([], "a") is none
}

fn key_of(label: Str) -> Text { as_seen(unicode.name_key(label)) }

// A browser draws a run of spaces as one, and some characters not at all.
fn as_seen(text: Str) -> Text {
  var visible = ""
  for char in text.chars {
    if not unicode.is_default_ignorable(char) { visible.push_char(char) }
  }

  unicode.words(visible).join(" ")
}

pub fn with_number(number: Size, name: Str) -> Text {
  // The number can be read back, whatever the name begins with.
  claim '0' <= result[0] <= '9'
  claim value_of_digits(result.bytes[..result.bytes.skip(0, ascii_set("0123456789"))], 10) == number

  label = "{number}. {name}"
  proof number_reads_back_at(label, 0, number)
  label
}
