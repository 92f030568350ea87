// The growth allowance for each maturity, and how much of the lander is at each.
import fields
import extra/data_table { Column, column }
import extra/data_table/grid
import ../design
import ../rules/growth { Maturity }
import ../rules/parts { subtotals }
import ../rules/units { Kg, Percent }
import ./numbers { Kilograms }
import ./spreadsheet { Spreadsheet }

data AllowanceRow is fields.Fields {
  maturity: Maturity,
  label: Text,
  meaning: Text,
  percent: Percent,
  basic: Kg,
  growth: Kg,
}

fn row_of(maturity: Maturity) -> AllowanceRow {
  allowances = design.current.terms.allowances
  sum = subtotals(design.current.parts, :maturity(maturity), allowances)
  AllowanceRow {
    maturity,
    label: maturity.label,
    meaning: maturity.meaning,
    percent: allowances.percent(maturity),
    basic: Kg.units(sum.basic),
    growth: Kg.units(sum.growth),
  }
}

// A paste can move several allowances past each other's old values. Raising from the top and then
// lowering from the bottom keeps them in order on the way, so only the outcome can be refused.
fn save(edits: [grid.Edit<AllowanceRow>]) -> Bool {
  raised = edits.filter(each => each.after.percent > each.before.percent)
  lowered = edits.filter(each => each.after.percent < each.before.percent)
  design.change(
    lander => for each in raised + lowered.reversed() {
      lander.set_allowance(each.after.maturity, each.after.percent)
    }
  )
}

live columns: List<Column> = [
  column("label", "Maturity", sortable: false, width: 110, cell_class: "derived"),
  column("percent", "Allowance, %", sortable: false, width: 110),
  column("basic", "As typed, kg", sortable: false, width: 110, cell_class: "derived"),
  column("growth", "Growth, kg", sortable: false, width: 110, cell_class: "derived"),
  column("meaning", "Use it for", sortable: false, width: 300, cell_class: "derived meaning"),
]

pub view AllowancesGrid() {
  live rows = Maturity.all.map(maturity => row_of(maturity))
  live table = data_table.table(@rows, row => row.label, @columns, is_paged: false)
  live cursor = grid.cursor(
    @table,
    can_edit: (_, field) => field == "percent",
    on.edit: if not save(value) { take_back_news() },
  )

  // The grid says that a paste changed its cells, even if the lander refused it.
  fn take_back_news() { @cursor.cancel() }

  <Spreadsheet table={@table} cursor={@cursor} label="Growth allowances">
    view cell(row, field) {
      match field {
        "basic" => <Kilograms grams={row.basic.units}/>
        "growth" => <Kilograms grams={row.growth.units}/>
        else => "{@table.cell_text(row, field)}"
      }
    }
  </Spreadsheet>
  <p class="note">
    "Hardware gains mass as its design firms up, so each allowance has to be larger than the next. "
    "It's applied once to each line of parts, and never to the payload or the propellant."
  </p>
}
