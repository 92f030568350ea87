// Stet's grid, with this page's rules for keys and clicks. Every grid that's edited is drawn by
// this.
import browser
import fields
import extra/data_table { FilterOption, Group }
import extra/data_table/cells { Cell }
import extra/data_table/grid
import widgets/toasts
import ../rules/labels { label_typed }

const notice_time = 5s

// Where the pointer went down, and the cell that was there.
data Press { x: F64, y: F64, line_key: Text, column: Size }

// A hand that moves by less than four pixels hasn't dragged.
fn Press.is_near(self, event: PointerEvent) -> Bool {
  (event.client_x - @x).abs() < 4.0 and (event.client_y - @y).abs() < 4.0
}

pub view Spreadsheet<T: fields.Fields + Owned + Copy>(
  table: data_table.table<T>,
  cursor: grid.cursor<T>,
  label: Str,
  empty: Str = "",
  cell: view(T, Text),
  subtotal: view(Group, Text),
) {
  // What's been typed in a cell that has choices. A text field then takes the place of its list.
  var spelling: Text? = none
  var is_begun_by_typing = false
  var pressed: Press? = none

  task forget_entry {
    run while cursor.editing is none

    @spelling = none
    @is_begun_by_typing = false
  }

  // The cursor is given the choice that's meant, or else a text that it will refuse. That can't be
  // a blank one, which would clear the cell.
  fn spell(typed: Str, options: [FilterOption]) {
    @spelling = typed
    match label_typed(options.map(option => option.label), typed) {
      some(at) => cursor.set_text(options[at].value)
      none => cursor.set_text(if typed.is_blank() { "(blank)" } else { typed })
    }
  }

  fn begin_spelling(letter: Str, options: [FilterOption]) {
    spell(letter, options)
    Window.focus(cursor.editor_id)
    Window.place_caret(cursor.editor_id, letter)
  }

  // A word's letters share one notice.
  action refuse_typing() {
    skip if running

    toasts.show("That cell can't be typed in.", kind: :error, duration: notice_time)
    await sleep(notice_time)
  }

  // Each of these returns whether it has dealt with the key.
  fn press_in_closed_cell(key: KeyEvent) -> Bool {
    if key.key == "Tab" {
      cursor.go_to(cell_after_tab(key) else return false)
      return true
    }

    if not is_character(key) { return false }
    is_taken = cursor.press(key)
    if copy cursor.editing is some(editing) {
      @is_begun_by_typing = true
      if not editing.options.is_empty() { begin_spelling(key.key, editing.options) }
    } else if key.key != " " {
      refuse_typing()
    }

    is_taken
  }

  // It's none at the end of a row, and on a group's heading, which is one cell.
  fn cell_after_tab(key: KeyEvent) -> Cell? {
    from = try cursor.cell
    column = if key.shift { from.column - 1 } else { from.column + 1 }
    if cursor.lines[from.line] is :heading(_) { return none }
    if not (0 <= column < table.visible_columns.size) { return none }
    Cell { line: from.line, column }
  }

  fn press_in_open_cell(key: KeyEvent) -> Bool {
    editing = copy cursor.editing else return false
    if editing.options.is_empty() or @spelling is not none { return press_in_text(key) }

    // Space drops a list down.
    if not is_character(key) or key.key == " " { return false }
    begin_spelling(key.key, editing.options)
    true
  }

  // An arrow does just what Enter or Tab does in that direction.
  fn press_in_text(key: KeyEvent) -> Bool {
    match key.key {
      "ArrowUp" | "ArrowDown" =>
        cursor.press_in_editor(KeyEvent { key: "Enter", shift: key.key == "ArrowUp" })
      "ArrowLeft" | "ArrowRight" if @is_begun_by_typing =>
        cursor.press_in_editor(KeyEvent { key: "Tab", shift: key.key == "ArrowLeft" })
      "PageUp" | "PageDown" => if keep() { _ = cursor.press(key) }
      // Once the entry is kept, the browser takes the focus out of the grid.
      "Tab" if cell_after_tab(key) is none => return not keep()
      else => return false
    }

    true
  }

  fn keep() -> Bool {
    if not cursor.keep() { return false }
    Window.focus(cursor.id)
    true
  }

  // The grid keeps the keys that it knows to itself, so they're heard on their way down to it.
  fn hear(event: KeyboardEvent) {
    if event.is_composing { return }
    target = event.target?.as<Element>() else return
    key = KeyEvent {
      key: event.key,
      shift: event.shift_key,
      ctrl: event.ctrl_key,
      alt: event.alt_key,
      meta: event.meta_key,
      target_is_self: true,
    }

    is_taken = target.id == cursor.id and press_in_closed_cell(key)
      or target.id == cursor.editor_id and press_in_open_cell(key)
    if is_taken {
      event.prevent_default()
      event.stop_propagation()
    }
  }

  // A double click is aimed at the cell that its first press was.
  fn note_press(event: PointerEvent) {
    if event.click_count > 1 and @pressed is some(first) and first.is_near(event) { return }
    @pressed = cursor.cell.map(at => Press {
      x: event.client_x,
      y: event.client_y,
      line_key: cursor.key_of(cursor.lines[at.line]),
      column: at.column,
    })
  }

  // A press can save an entry or scroll, and so bring another cell under a pointer that hasn't
  // moved. The grid takes that for a drag.
  fn end_press(event: PointerEvent) {
    press = @pressed else return
    if not press.is_near(event) { return }
    line = cursor.lines.find_where(each => cursor.key_of(each) == press.line_key) else return
    aimed_at = Cell { line, column: press.column }
    if cursor.cell != aimed_at { cursor.go_to(aimed_at, extend: event.shift) }
  }

  <grid.Grid
    table={table}
    cursor={cursor}
    label={label}
    empty={empty}
    cell={cell}
    subtotal={subtotal}
    class="sheet"
    on.mount={element.on_keydown(event => hear(event), capture: true)}
    on.mousedown={note_press(event)}
    on.mouseup={end_press(event)}
    on.input={
      if @spelling is not none and copy cursor.editing is some(editing) {
        spell(editing.text, editing.options)
      }
    }
  >
    view editor(editing) {
      if @spelling is some(text) {
        <grid.Editor cursor={cursor} editing={grid.Editing { ..editing, options: [], text }}/>
      } else {
        <grid.Editor cursor={cursor} editing={editing}/>
      }
    }
  </grid.Grid>
}

// Call this after a change that moves the cursor's row, with that row's position. Until a cursor
// has been moved, it keeps to a line and not to a row.
pub fn stay_with_row<T: fields.Fields + Owned + Copy>(cursor: grid.cursor<T>, position: Size) {
  from = cursor.cell else return
  line = cursor.lines.find(:row(position)) else return
  if line != from.line { cursor.go_to(Cell { ..from, line }) }
}

// Ctrl and Alt together are how AltGr is reported.
fn is_character(key: KeyEvent) -> Bool {
  key.key.char_count() == 1 and not key.meta and (key.alt or not key.ctrl)
}
