// The first grid: every part, with its allowance and what it comes to at launch.
import fields
import icons { Icon }
import extra/data_table { Column, FilterOption, column }
import extra/data_table/grid
import ../design
import ../rules/releases { release_after }
import ../rules/cost { saved_without }
import ../rules/growth { Maturity }
import ../rules/lander { Lander }
import ../rules/parts { Grouping, Part, Quantity, Subsystem, Totals, subtotals }
import ../rules/units { Kg, Mass, Name }
import ../wording { rounded, trimmed }
import ./editing { derived, is_typed_in, with_edit }
import ./new_row { name_last_row }
import ./numbers { Kilograms }
import ./parts_cursor
import ./parts_transfer { PartsTransfer }
import ./release_cell { ReleaseCell, phase_id_labeled }
import ./spreadsheet { Spreadsheet }

// `release` is the label of one of `design.releases`.
data PartRow is fields.Fields {
  id: Int,
  name: Name,
  subsystem: Subsystem,
  maturity: Maturity,
  release: Text,
  quantity: Quantity,
  unit_mass: Mass,
  growth: Kg,
  predicted: Kg,
  at_launch: Kg?,
  // This is searched but never drawn, so that an edited part stays in a search.
  kept_by: Text,
}

fn row_of(part: Part) -> PartRow {
  terms = design.current.terms
  release = release_after(design.releases, part.leaves_after)
  predicted = part.predicted(terms.allowances)
  saved = saved_without(design.route, terms.payload.units, predicted, release.leg_count)
  PartRow {
    id: part.id,
    name: part.name,
    subsystem: part.subsystem,
    maturity: part.maturity,
    release: release.label,
    quantity: part.quantity,
    unit_mass: part.unit_mass,
    growth: Kg.units(part.growth(terms.allowances)),
    predicted: Kg.units(predicted),
    at_launch: saved.map(grams => Kg.units(grams)),
    kept_by: parts_cursor.kept_by(part.id),
  }
}

fn take_field(edit part: Part, field: Str, row: PartRow, lander: Lander) {
  match field {
    "name" => part.name = row.name
    "subsystem" => part.subsystem = row.subsystem
    "maturity" => part.maturity = row.maturity
    "release" => part.leaves_after = phase_id_labeled(lander, row.release)
    "quantity" => part.quantity = row.quantity
    "unit_mass" => part.unit_mass = row.unit_mass
    else => panic("the other columns can't be edited")
  }
}

fn apply(edit lander: Lander, edits: [grid.Edit<PartRow>]) {
  for edited in edits {
    part = lander.parts.first_where(each => each.id == edited.after.id) else continue
    lander.replace_part(with_edit(part, edited, lander, take_field))
  }
}

const subsystems = Subsystem.all.map(each => FilterOption { value: each.name, label: each.label })
const maturities = Maturity.all.map(each => FilterOption { value: each.name, label: each.label })

live columns: List<Column> = [
  column("name", "Part", also_shows: ["kept_by"]),
  column("subsystem", "Subsystem", options: subsystems, width: 98),
  column("maturity", "Maturity", options: maturities, width: 134),
  column("release", "Leaves after", options: release_cell.options, width: 112),
  column("quantity", "Qty", width: 56),
  column("unit_mass", "Each, kg", width: 84),
  derived("growth", "Growth", width: 80, sortable: true),
  derived("predicted", "Dry mass", width: 92, sortable: true),
  derived("at_launch", "True cost", width: 92, sortable: true),
]

// This outlasts a visit to another grid.
var group_by = "subsystem"

live rows = design.current.parts.map(part => row_of(part))

live table = data_table.table(
  @rows,
  row => "{row.id}",
  @columns,
  parts_cursor.query,
  is_paged: false,
  selectable: true,
  on.query: parts_cursor.set_query(value),
)

// The parts that the search finds, and those that are kept in it. A row's position is that of its
// part.
live listed_parts = @table.positions.map(at => design.current.parts[at])

fn subtotals_of(heading: data_table.Group) -> Totals {
  grouping = Grouping.from_name(@group_by) else panic("only a grouped grid has headings")
  first = design.current.parts[heading.positions[0]]
  subtotals(@listed_parts, first.group(grouping), design.current.terms.allowances)
}

pub fn clear_search() { @table.show(@table.shown_query.unfiltered()) }

pub view PartsGrid() {
  live cursor = grid.cursor(
    @table,
    can_edit: (_, field) => is_typed_in(@columns, field),
    group_by: @group_by,
    on.edit: take_edits(value),
  )

  live follower = parts_cursor.follower(@cursor)

  // Unlike a `saving_sheet`, this doesn't take back the grid's news. The lander accepts any paste
  // of parts that the grid does, except in the instant before it hears that a phase has changed in
  // another tab.
  fn take_edits(edits: [grid.Edit<PartRow>]) {
    if design.change(lander => apply(edit lander, edits)) {
      for each in edits { parts_cursor.keep_listed(each.after.id) }
    }

    @follower.after_edit()
  }

  // The new part is named straight away, so it mustn't be hidden by a search or in a folded group.
  fn add_part() {
    if not design.change(lander => { lander.add_part(Part { id: 0, name: "New part" }) }) { return }
    clear_search()
    for group in @cursor.groups { @cursor.set_folded(group, false) }
    await name_last_row(@cursor, @rows.size)
  }

  fn remove_ticked() {
    ticked = @table.selected_rows()
    design.change(lander => for row in ticked { lander.remove_part(row.id) })
    @table.clear_selection()
  }

  <div class="toolbar">
    <button class="primary" on.click={await add_part()}><Icon name={icons.plus}/>"Add part"</button>
    <PartsTransfer/>
    ticked = @table.selected_rows().size
    if ticked > 0 {
      <button class="danger" on.click={remove_ticked()}>
        "Remove {ticked.with_noun("part", "parts")}"
      </button>
    }
    <div class="end"><data_table.Search table={@table} label="Search parts"/></div>
    <select aria-label="Subtotals" value={edit @group_by}>
      <option value="subsystem">"By subsystem"</option>
      <option value="maturity">"By maturity"</option>
      <option value="release">"By release"</option>
      <option value="">"No subtotals"</option>
    </select>
  </div>
  <DrySum/>
  <Spreadsheet
    table={@table}
    cursor={@cursor}
    label="Parts list"
    empty="There are no parts yet. Add one to begin."
  >
    view cell(row, field) { <PartCell row={row} field={field}/> }
    view subtotal(group, field) {
      if field == "growth" { <Kilograms grams={subtotals_of(group).growth}/> }
      if field == "predicted" { <Kilograms grams={subtotals_of(group).predicted}/> }
    }
  </Spreadsheet>
  <p class="note">
    "Double-click a cell or just type, as in a spreadsheet. "
    "True cost is a line's dry mass plus all the propellant that it takes to carry it, in kg. Subtotals cover the rows that a search finds."
  </p>
}

view DrySum() {
  <p class="dry-sum">
    <b><Kilograms grams={design.dry_totals.basic}/></b>" kg as typed + "
    <b><Kilograms grams={design.dry_totals.growth}/></b>" kg of growth = "
    <b><Kilograms grams={design.dry_totals.predicted}/></b>" kg dry"
  </p>
}

view PartCell(row: PartRow, field: Str) {
  match field {
    "maturity" => {
      percent = design.current.terms.allowances.percent(row.maturity)
      <span class="maturity {row.maturity.name}">
        "{row.maturity.label} "<small>"+{trimmed("{percent}")}%"</small>
      </span>
    }
    "release" => <ReleaseCell label={row.release}/>
    "unit_mass" => <Kilograms grams={row.unit_mass.units}/>
    "growth" => <Kilograms grams={row.growth.units}/>
    "predicted" => <Kilograms grams={row.predicted.units}/>
    "at_launch" => if row.at_launch is some(mass) { "{rounded(mass.units, 2)}" } else { "–" }
    else => "{@table.cell_text(row, field)}"
  }
}
