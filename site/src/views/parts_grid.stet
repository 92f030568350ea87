// The first grid: every part, with its allowance and what it comes to at launch.
import fields
import icons { Icon }
import extra/data_table { Column, FilterOption, Query, column }
import extra/data_table/grid
import ../design
import ../rules/releases { release_after }
import ../rules/cost { saved_without }
import ../rules/growth { Maturity }
import ../rules/lander { Lander }
import ../rules/parts { Grouping, Part, Quantity, Subsystem, Totals, subtotals }
import ../rules/units { Kg, Mass, Name }
import ../wording { rounded, trimmed }
import ./new_row { name_last_row }
import ./numbers { Kilograms }
import ./parts_transfer { PartsTransfer }
import ./release_cell { ReleaseCell, phase_labeled }
import ./spreadsheet { Spreadsheet, stay_with_row }

// `release` is the label of one of `design.choices`. `kept_by` is searched, but isn't drawn.
data PartRow is fields.Fields {
  id: Int,
  name: Name,
  subsystem: Subsystem,
  maturity: Maturity,
  release: Text,
  quantity: Quantity,
  unit_mass: Mass,
  growth: Kg,
  predicted: Kg,
  at_launch: Kg?,
  kept_by: Text,
}

fn row_of(part: Part) -> PartRow {
  terms = design.current.terms
  release = release_after(design.choices, part.leaves_after)
  predicted = part.predicted(terms.allowances)
  saved = saved_without(design.route, terms.payload.units, predicted, release.leg_count)
  PartRow {
    id: part.id,
    name: part.name,
    subsystem: part.subsystem,
    maturity: part.maturity,
    release: release.label,
    quantity: part.quantity,
    unit_mass: part.unit_mass,
    growth: Kg.units(part.growth(terms.allowances)),
    predicted: Kg.units(predicted),
    at_launch: saved.map(grams => Kg.units(grams)),
    kept_by: @kept.get(part.id) else "",
  }
}

// Another tab may have changed the rest of the row since the cell was opened, so only the fields
// that were edited are taken.
fn apply(edit lander: Lander, edited: grid.Edit<PartRow>) {
  row = edited.after
  var part = lander.parts.first_where(each => each.id == row.id) else return
  for field in edited.fields {
    match field {
      "name" => part.name = row.name
      "subsystem" => part.subsystem = row.subsystem
      "maturity" => part.maturity = row.maturity
      "release" => part.leaves_after = phase_labeled(lander, row.release)
      "quantity" => part.quantity = row.quantity
      "unit_mass" => part.unit_mass = row.unit_mass
      else => panic("the other columns can't be edited")
    }
  }

  lander.replace_part(part)
}

fn save(edits: [grid.Edit<PartRow>]) {
  if design.change(lander => for each in edits { apply(edit lander, each) }) {
    for each in edits { keep_listed(each.after.id) }
  }
}

const subsystems = Subsystem.all.map(each => FilterOption { value: each.name, label: each.label })
const maturities = Maturity.all.map(each => FilterOption { value: each.name, label: each.label })

live columns: List<Column> = [
  column("name", "Part", also_shows: ["kept_by"]),
  column("subsystem", "Subsystem", options: subsystems, width: 98),
  column("maturity", "Maturity", options: maturities, width: 134),
  column("release", "Leaves after", options: release_cell.options, width: 112),
  column("quantity", "Qty", width: 56),
  column("unit_mass", "Each, kg", width: 84),
  column("growth", "Growth", width: 80, cell_class: "derived"),
  column("predicted", "Dry mass", width: 92, cell_class: "derived"),
  column("at_launch", "True cost", width: 92, cell_class: "derived"),
]

// These outlast a visit to another tab of the page.
var group_by = "subsystem"
var query = Query {}
var kept = Map<Int, Text>()
live rows = design.current.parts.map(part => row_of(part))

live table = data_table.table(
  @rows,
  row => "{row.id}",
  @columns,
  @query,
  is_paged: false,
  selectable: true,
  on.query: @query = value,
)

// The part's row is given the search's own words, so the search finds it however it's edited.
fn keep_listed(id: Int) {
  if not @query.search.is_empty() and not @kept.has(id) { @kept[id] = @query.search }
}

task forget_kept {
  restart on @query.search

  if not @kept.is_empty() { @kept.clear() }
}

// The parts that the search finds. A row's position is that of its part.
live found = @table.positions.map(at => design.current.parts[at])

fn subtotals_of(heading: data_table.Group) -> Totals {
  grouping = Grouping.from_name(@group_by) else panic("only a grouped grid has headings")
  first = design.current.parts[heading.positions[0]]
  subtotals(@found, first.group(grouping), design.current.terms.allowances)
}

pub fn clear_search() { @table.show(@table.shown_query.unfiltered()) }

pub view PartsGrid() {
  live cursor = grid.cursor(
    @table,
    can_edit: (_, field) => field is not "growth" | "predicted" | "at_launch",
    group_by: @group_by,
    on.edit: take_edits(value),
  )

  fn take_edits(edits: [grid.Edit<PartRow>]) {
    save(edits)
    show_followed()
    if @followed_at is some(at) { stay_with_row(@cursor, at) }
  }

  live position_at_cursor = @cursor.cell.map(cell => @cursor.lines[cell.line].position()) else none
  live id_at_cursor = @position_at_cursor.map(at => @rows[at].id)

  // This is the id of the part that the cursor was in when the grid was last drawn.
  var followed: Int? = none
  live followed_at = @rows.find_where(row => row.id == @followed)

  // If that part were hidden, the cursor would fall on another.
  fn show_followed() {
    at = @followed_at else return
    keep_listed(@rows[at].id)
    for group in @cursor.groups {
      if group.is_folded and group.positions.has(at) { @cursor.set_folded(group, false) }
    }
  }

  // Undo and other tabs change parts too. Tasks run in order, so this comes before the next.
  task show_after_any_change {
    restart on design.current

    show_followed()
  }

  task follow_cursor {
    restart on @id_at_cursor

    @followed = @id_at_cursor
  }

  // The new part is named straight away, so it mustn't be hidden by a search or in a folded group.
  fn add_part() {
    if not design.change(lander => { lander.add_part(Part { id: 0, name: "New part" }) }) { return }
    clear_search()
    for group in @cursor.groups { @cursor.set_folded(group, false) }
    await name_last_row(@cursor, @rows.size)
  }

  fn remove_ticked() {
    ticked = @table.selected_rows()
    design.change(lander => for row in ticked { lander.remove_part(row.id) })
    @table.clear_selection()
  }

  <div class="toolbar">
    <button class="primary" on.click={await add_part()}><Icon name={icons.plus}/>"Add part"</button>
    <PartsTransfer/>
    ticked = @table.selected_rows().size
    if ticked > 0 {
      <button class="danger" on.click={remove_ticked()}>
        "Remove {ticked.with_noun("part", "parts")}"
      </button>
    }
    <div class="end"><data_table.Search table={@table} label="Search parts"/></div>
    <select aria-label="Subtotals" value={edit @group_by}>
      <option value="subsystem">"By subsystem"</option>
      <option value="maturity">"By maturity"</option>
      <option value="release">"By release"</option>
      <option value="">"No subtotals"</option>
    </select>
  </div>
  <DrySum/>
  <Spreadsheet
    table={@table}
    cursor={@cursor}
    label="Parts list"
    empty="There are no parts yet. Add one to begin."
  >
    view cell(row, field) { <PartCell row={row} field={field}/> }
    view subtotal(group, field) {
      if field == "growth" { <Kilograms grams={subtotals_of(group).growth}/> }
      if field == "predicted" { <Kilograms grams={subtotals_of(group).predicted}/> }
    }
  </Spreadsheet>
  <p class="note">
    "Double-click a cell or just type, as in a spreadsheet. "
    "True cost is a line's dry mass plus all the propellant that it takes to carry it, in kg. Subtotals cover the rows that a search finds."
  </p>
}

view DrySum() {
  <p class="dry-sum">
    <b><Kilograms grams={design.dry.basic}/></b>" kg as typed + "
    <b><Kilograms grams={design.dry.growth}/></b>" kg of growth = "
    <b><Kilograms grams={design.dry.predicted}/></b>" kg dry"
  </p>
}

view PartCell(row: PartRow, field: Str) {
  match field {
    "maturity" => {
      percent = design.current.terms.allowances.percent(row.maturity)
      <span class="maturity {row.maturity.name}">
        "{row.maturity.label} "<small>"+{trimmed("{percent}")}%"</small>
      </span>
    }
    "release" => <ReleaseCell label={row.release}/>
    "unit_mass" => <Kilograms grams={row.unit_mass.units}/>
    "growth" => <Kilograms grams={row.growth.units}/>
    "predicted" => <Kilograms grams={row.predicted.units}/>
    "at_launch" => if row.at_launch is some(mass) { "{rounded(mass.units, 2)}" } else { "–" }
    else => "{@table.cell_text(row, field)}"
  }
}
