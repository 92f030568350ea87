// Keeps the cursor's part in sight under Parts. If a change hid that part, the cursor would fall on
// another, and the next entry would be saved there. A change can hide a part in two ways:
// - It no longer matches the search. It's then kept in the list until the search is changed.
// - It moves into a folded group, which is then opened.
import fields
import extra/data_table { Query }
import extra/data_table/grid
import ../design
import ./spreadsheet { stay_with_row }

// The search and the order. Like the kept parts, they outlast a visit to another grid.
pub var query = Query {}

pub fn set_query(take next: Query) { @query = next }

// For each kept part's id, the search that it's kept in.
var kept = Map<Int, Text>()

// The search's own words if the part is kept, or else a blank. The part's row carries them in a
// field that's searched but never drawn, so the search finds it however it has been edited.
pub fn kept_by(id: Int) -> Text { @kept.get(id) else "" }

// Every part that's edited is kept, whether or not the cursor is in it.
pub fn keep_listed(id: Int) {
  if not @query.search.is_empty() and not @kept.has(id) { @kept[id] = @query.search }
}

task forget_kept {
  restart on @query.search

  if not @kept.is_empty() { @kept.clear() }
}

// The cursor's table must have a row for each part, in the lander's order.
pub helper follower<T: fields.Fields + Owned + Copy>(cursor: grid.cursor<T>) {
  live position_at_cursor = cursor.cell.map(cell => cursor.lines[cell.line].position()) else none
  live id_at_cursor = @position_at_cursor.map(at => design.current.parts[at].id)

  // This is the part that the cursor was in when the grid was last drawn.
  var followed_id: Int? = none
  live followed_position = design.current.parts.find_where(part => part.id == @followed_id)

  fn show_followed() {
    at = @followed_position else return
    keep_listed(design.current.parts[at].id)
    for group in cursor.groups {
      if group.is_folded and group.positions.has(at) { cursor.set_folded(group, false) }
    }
  }

  // The grid's own edits can't wait for the task below. Page Up and Page Down save an entry and
  // move before any task runs, and they have to count the lines of the group that opens.
  pub fn after_edit() {
    show_followed()
    if @followed_position is some(at) { stay_with_row(cursor, at) }
  }

  // Undo and other tabs change parts without an edit in this grid.
  task show_after_any_change {
    restart on design.current

    show_followed()
  }

  // Tasks run in order, and this has to be last. If it were first, it would follow the part that
  // the cursor had fallen on, and the hidden one would stay hidden.
  task follow_cursor {
    restart on @id_at_cursor

    @followed_id = @id_at_cursor
  }
}
