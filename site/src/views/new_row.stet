import fields
import extra/data_table/cells { Cell }
import extra/data_table/grid

// Opens the first cell of a row that has just been added. A grid only draws the rows that are in
// view, so it has to grow, and then scroll, before there's a cell to open.
pub fn name_last_row<T: fields.Fields + Owned + Copy>(cursor: grid.cursor<T>, row_count: Size) {
  await next_draw()
  line = cursor.lines.find(:row(row_count - 1)) else return
  cursor.go_to(Cell { line, column: 0 })
  await next_draw()
  _ = cursor.begin()
}
