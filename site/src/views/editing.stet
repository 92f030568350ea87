// What the four grids share: which columns are typed in, and how an edit reaches the lander.
import fields
import extra/data_table { Column, Width, column }
import extra/data_table/grid
import ../design
import ../rules/lander { Lander, Refusal }

// A column that's worked out. It's tinted, and can't be typed in.
pub fn derived(
  field: Str,
  label: Str,
  width: Width,
  sortable: Bool = false,
  numeric: Bool = false,
) -> Column {
  column(field, label, sortable: sortable, width: width, numeric: numeric, cell_class: "derived")
}

pub fn is_typed_in(columns: [Column], field: Str) -> Bool {
  columns.any(each => each.field == field and not is_derived(each))
}

fn is_derived(each: Column) -> Bool {
  each.cell_class is some(classes) and classes.text().contains("derived")
}

// Another tab may have changed the rest of the row since the cell was opened. So `record` is as the
// lander has it now, and only the fields that were edited are taken from the row.
pub fn with_edit<Record: Owned, Row: Owned>(
  take record: Record,
  edited: grid.Edit<Row>,
  lander: Lander,
  take_field: fn(edit Record, Str, Row, Lander) fails Refusal,
) -> Record {
  for field in edited.fields { take_field(edit record, field, edited.after, lander) }
  record
}

// A cursor for the table, whose edits `apply` makes to the lander as one step.
pub helper saving_sheet<Row: fields.Fields + Owned + Copy>(
  table: data_table.table<Row>,
  apply: fn(edit Lander, [grid.Edit<Row>]) fails Refusal,
) {
  pub live cursor = grid.cursor(
    table,
    can_edit: (_, field) => is_typed_in(table.all_columns, field),
    on.edit: if not design.change(lander => apply(edit lander, value)) { take_back_news() },
  )

  // The grid says that a paste changed its cells, even if the lander refused it.
  fn take_back_news() { @cursor.cancel() }
}
