// The second grid: each phase's speed change and engine, and the propellant that those take.
import fields
import icons { Icon }
import extra/data_table { Column, FilterOption, column }
import extra/data_table/cells { Cell }
import extra/data_table/grid
import widgets/toasts
import ../design
import ../rules/departures { mass_released }
import ../rules/lander { Lander, Phase, Refusal }
import ../rules/rocket { DeltaV, Isp, Reserve }
import ../rules/tanks { tank_labeled }
import ../rules/timeline { left_in_tank }
import ../rules/units { Kg, Name, Tenths }
import ./editing { derived, saving_sheet, with_edit }
import ./new_row { name_last_row }
import ./numbers { Field, MassCell, MassField }
import ./spreadsheet { Spreadsheet, stay_with_row }

// `tank` is one of `design.tank_labels`. The masses that depend on the propellant are none if
// that's off the scale.
data BurnRow is fields.Fields {
  id: Int,
  name: Name,
  delta_v: DeltaV,
  isp: Isp,
  tank: Text,
  ratio: Text,
  ignition: Kg?,
  burned: Kg?,
  left_in_tank: Kg?,
  released: Kg,
}

fn row_at(at: Size) -> BurnRow {
  phase = design.current.phases[at]
  burn = design.budget.loaded.map(loaded => loaded.flight.burns[at])
  BurnRow {
    id: phase.id,
    name: phase.name,
    delta_v: phase.delta_v,
    isp: phase.isp,
    tank: design.tank_labels[design.current.tank_place(phase.tank_id)],
    ratio: (F64(design.route.legs[at].ratio) / 1e9).to_fixed(4),
    ignition: burn.map(it => Kg.units(it.mass_before())),
    burned: burn.map(it => Kg.units(it.burned)),
    left_in_tank: design.budget.loaded.map(
      it => Kg.units(left_in_tank(design.current, it.flight, at))
    ),
    released: Kg.units(mass_released(design.current, phase.id)),
  }
}

fn tank_id_labeled(lander: Lander, label: Str) -> Int {
  tank = tank_labeled(lander.tanks, label)
    else fail if label.is_empty() { Refusal.needs_a_tank } else { Refusal.no_such_tank }
  tank.id
}

fn take_field(edit phase: Phase, field: Str, row: BurnRow, lander: Lander) {
  match field {
    "name" => phase.name = row.name
    "delta_v" => phase.delta_v = row.delta_v
    "isp" => phase.isp = row.isp
    "tank" => phase.tank_id = tank_id_labeled(lander, row.tank)
    else => panic("the other columns can't be edited")
  }
}

fn apply(edit lander: Lander, edits: [grid.Edit<BurnRow>]) {
  for edited in edits {
    phase = lander.phases.first_where(each => each.id == edited.after.id) else continue
    lander.replace_phase(with_edit(phase, edited, lander, take_field))
  }
}

fn set_reserve(typed: Tenths) {
  reserve =
    Reserve.of(typed) else return toasts.show("The reserve must be from 0 to 25%.", kind: :error)
  design.change(lander => lander.terms.reserve = reserve)
}

live tank_options = design.tank_labels.map(label => FilterOption { value: label, label })

// The rows are in the order of the mission, so no column sorts.
live columns: List<Column> = [
  column("name", "Phase", sortable: false),
  column("delta_v", "Δv, m/s", sortable: false, width: 72),
  column("isp", "Isp, s", sortable: false, width: 72),
  column("tank", "Draws on", sortable: false, options: @tank_options, width: 120),
  derived("ratio", "Mass ratio", width: 88, numeric: true),
  derived("ignition", "At ignition", width: 106),
  derived("burned", "Burned", width: 106),
  derived("left_in_tank", "Left in tank", width: 106),
  derived("released", "Then released", width: 106),
]

pub view BurnsGrid() {
  live rows = List.filled_by(design.current.phases.size, at => row_at(at))
  live table = data_table.table(@rows, row => "{row.id}", @columns, is_paged: false)
  live sheet = saving_sheet(@table, apply)

  fn add_phase() {
    if not design.change(lander => { lander.add_phase(Phase { id: 0, name: "New phase" }) }) {
      return
    }

    await name_last_row(@sheet.cursor, @rows.size)
  }

  fn move_phase(id: Int, step: Int) {
    design.change(lander => lander.move_phase(id, step))
    if @rows.find_where(row => row.id == id) is some(at) { stay_with_row(@sheet.cursor, at) }
  }

  // The cursor would stay with the phase's id, which goes to the second half.
  fn split_phase(id: Int, column: Size) {
    var line: Size = 0
    if design.change(lander => line = lander.split_phase(id)) {
      @sheet.cursor.go_to(Cell { line, column })
    }
  }

  <div class="toolbar">
    <button class="primary" on.click={await add_phase()}>
      <Icon name={icons.plus}/>"Add phase"
    </button>
    if @sheet.cursor.cell is some(cell) {
      <PhaseButtons
        at={cell.line}
        on.move={move_phase(value.0, value.1)}
        on.split={split_phase(value, cell.column)}
      />
    }
  </div>
  <Spreadsheet
    table={@table}
    cursor={@sheet.cursor}
    label="Phases"
    empty="There are no phases yet. Add one for each burn."
  >
    view cell(row, field) {
      match field {
        "ignition" => <MassCell mass={row.ignition}/>
        "burned" => <b><MassCell mass={row.burned}/></b>
        "left_in_tank" => <MassCell mass={row.left_in_tank}/>
        "released" => <MassCell mass={row.released}/>
        else => "{@table.cell_text(row, field)}"
      }
    }
  </Spreadsheet>
  <Reserves/>
}

// These act on the phase that the cursor is in.
view PhaseButtons(at: Size, on.move: (Int, Int), on.split: Int) {
  phase = design.current.phases.get(at) else return

  <span class="end muted row-name">{phase.name}</span>
  <div class="toolbar phase-buttons">
    <button disabled={at == 0} on.click={on.move((phase.id, -1))}>
      <Icon name={icons.arrow_up}/>"Earlier"
    </button>
    <button disabled={at == design.current.phases.size - 1} on.click={on.move((phase.id, 1))}>
      <Icon name={icons.arrow_down}/>"Later"
    </button>
    <button on.click={on.split(phase.id)}><Icon name={icons.split}/>"Split"</button>
    <button on.click={design.change(lander => lander.remove_phase(phase.id))}>
      <Icon name={icons.trash_2}/>"Remove"
    </button>
  </div>
}

view Reserves() {
  reserve: Tenths = design.current.terms.reserve

  <div class="reserves">
    <Field label="Δv reserve" unit="%">
      <input
        aria-label="Δv reserve"
        inputmode="decimal"
        value={reserve}
        on.change={set_reserve(value)}
      />
    </Field>
    if design.current.tanks is [tank] {
      <MassField
        label="Unusable propellant"
        mass={tank.unusable}
        on.change={design.change_tank(tank.id, it => it.unusable = value)}
      />
    }
  </div>
  <p class="note">
    "Δv is the change in speed, and Isp is the engine's efficiency. "
    "The reserve is added to every Δv. Masses are in kg, and are worked out from the last row up, "
    "since each burn has to push the propellant for all that follow."
  </p>
}
