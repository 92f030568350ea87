import browser { document }
import fields
import extra/data_table/cells { Cell }
import extra/data_table/grid

// Opens the first cell of a row that has just been added. A grid only draws the rows that are in
// view, so it has to grow, and then scroll, before there's a cell to open.
pub fn name_last_row<T: fields.Fields + Owned + Copy>(cursor: grid.cursor<T>, row_count: Size) {
  await next_draw()
  line = cursor.lines.find(:row(row_count - 1)) else return
  cursor.go_to(Cell { line, column: 0 })
  await next_draw()
  if not cursor.begin() { return }

  // With the stand-in name selected, typing replaces it. The grid first puts its caret at the end.
  _ = await Window.next_frame()
  if document.query_selector(".sheet input:not([type=checkbox])") is some(field) { field.select() }
}
