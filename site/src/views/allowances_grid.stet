// The growth allowance for each maturity, and how much of the lander is at each.
import fields
import extra/data_table { Column, column }
import extra/data_table/grid
import ../design
import ../rules/growth { Maturity }
import ../rules/lander { Lander }
import ../rules/parts { subtotals }
import ../rules/units { Kg, Percent }
import ./editing { derived, saving_sheet }
import ./numbers { Kilograms }
import ./spreadsheet { Spreadsheet }

data AllowanceRow is fields.Fields {
  maturity: Maturity,
  label: Text,
  meaning: Text,
  percent: Percent,
  basic: Kg,
  growth: Kg,
}

fn row_of(maturity: Maturity) -> AllowanceRow {
  allowances = design.current.terms.allowances
  sum = subtotals(design.current.parts, :maturity(maturity), allowances)
  AllowanceRow {
    maturity,
    label: maturity.label,
    meaning: maturity.meaning,
    percent: allowances.percent(maturity),
    basic: Kg.units(sum.basic),
    growth: Kg.units(sum.growth),
  }
}

// A paste can move several allowances past each other's old values. Raising from the top and then
// lowering from the bottom keeps them in order on the way, so only the outcome can be refused.
fn apply(edit lander: Lander, edits: [grid.Edit<AllowanceRow>]) {
  raised = edits.filter(each => each.after.percent > each.before.percent)
  lowered = edits.filter(each => each.after.percent < each.before.percent)
  for each in raised + lowered.reversed() {
    lander.set_allowance(each.after.maturity, each.after.percent)
  }
}

live columns: List<Column> = [
  derived("label", "Maturity", width: 110),
  column("percent", "Allowance, %", sortable: false, width: 110),
  derived("basic", "As typed, kg", width: 110),
  derived("growth", "Growth, kg", width: 110),
  Column { ..derived("meaning", "Use it for", width: 300), cell_class: "derived meaning" },
]

pub view AllowancesGrid() {
  live rows = Maturity.all.map(maturity => row_of(maturity))
  live table = data_table.table(@rows, row => row.label, @columns, is_paged: false)
  live sheet = saving_sheet(@table, apply)

  <Spreadsheet table={@table} cursor={@sheet.cursor} label="Growth allowances">
    view cell(row, field) {
      match field {
        "basic" => <Kilograms grams={row.basic.units}/>
        "growth" => <Kilograms grams={row.growth.units}/>
        else => "{@table.cell_text(row, field)}"
      }
    }
  </Spreadsheet>
  <p class="note">
    "Hardware gains mass as its design firms up, so each allowance has to be larger than the next. "
    "It's applied once to each line of parts, and never to the payload or the propellant."
  </p>
}
