// A save that can't be read may need only a small repair, so the latest is kept until its owner
// lets it go.
import storage
import ./rules/lander { Lander }

// A slot copies text that it can't read to this key, before it saves over it. If the key is taken,
// it adds ".2", ".3" and so on.
const set_aside_key = "lander.unread"

// `saved` is the lander's slot, and `saved_key` is its key.
pub helper unreadable_saves(saved: storage.slot<Lander>, saved_key: Str) {
  live set_aside =
    storage.slot(set_aside_key, "", from_text: read_as_is, to_text: write_as_is, area: :unsent)

  pub live has_any = saved.is_unreadable or @set_aside.found is not none

  // It's "" if there's none.
  pub fn latest_text() -> Text {
    key: Text = if saved.is_unreadable { saved_key } else { set_aside_keys().last() else return "" }
    Storage.get(:unsent, key) else ""
  }

  // The text that's about to be set aside takes the place of any earlier one.
  pub fn before_saving() {
    if saved.is_unreadable { discard_set_aside() }
  }

  pub fn discard_all() {
    if saved.is_unreadable { _ = Storage.set(:unsent, saved_key, none) }
    discard_set_aside()
  }
}

fn read_as_is(text: Str) -> Text? { text }
fn write_as_is(text: Text) -> Text { text }

// The earliest comes first.
fn set_aside_keys() -> List<Text> {
  keys = Storage.keys(:unsent).filter(key => key.starts_with(set_aside_key))
  keys.sorted_by(key => (key.size, key[..]))
}

fn discard_set_aside() {
  for key in set_aside_keys() { _ = Storage.set(:unsent, key, none) }
}
