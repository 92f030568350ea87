// A label has to tell its phase or tank apart in a list or a pasted cell, so if any two would be
// alike, they're all numbered.
import unicode

pub fn can_be_told_apart(labels: [Text]) -> Bool {
  claim if result {
    every at, label in labels {
      every earlier in 0..at { labels[earlier] != label }
    }
  }

  keys = labels.map(label => as_seen(unicode.name_key(label)))
  Set.of(keys).size == keys.size
}

// A browser draws a run of spaces as one, and some characters not at all.
fn as_seen(text: Str) -> Text {
  var visible = ""
  for char in text.chars {
    if not unicode.is_default_ignorable(char) { visible.push_char(char) }
  }

  unicode.words(visible).join(" ")
}

pub fn with_number(number: Size, name: Str) -> Text {
  // The number can be read back, whatever the name begins with.
  claim '0' <= result[0] <= '9'
  claim value_of_digits(result.bytes[..result.bytes.skip(0, ascii_set("0123456789"))], 10) == number

  label = "{number}. {name}"
  proof number_reads_back_at(label, 0, number)
  label
}
