// Each tank's size and release, and the propellant that its phases need it to hold.
import fields
import icons { Icon }
import extra/data_table { Column, column }
import extra/data_table/grid
import ../design
import ../rules/lander { Lander }
import ../rules/releases { release_after }
import ../rules/tanks { Tank }
import ../rules/units { Kg, Mass, Name }
import ./editing { derived, saving_sheet, with_edit }
import ./new_row { name_last_row }
import ./numbers { MassCell }
import ./release_cell { ReleaseCell, phase_id_labeled }
import ./spreadsheet { Spreadsheet }

// `release` is the label of one of `design.releases`. The load and the margin are none if the
// propellant is off the scale.
data TankRow is fields.Fields {
  id: Int,
  name: Name,
  size: Mass,
  unusable: Mass,
  release: Text,
  load: Kg?,
  margin: Kg?,
}

fn row_at(at: Size) -> TankRow {
  tank = design.current.tanks[at]
  loaded = design.budget.loaded
  TankRow {
    id: tank.id,
    name: tank.name,
    size: tank.size,
    unusable: tank.unusable,
    release: release_after(design.releases, tank.leaves_after).label,
    load: loaded.map(it => Kg.units(it.flight.load(tank))),
    margin: loaded.map(it => Kg.units(it.tank_margins[at])),
  }
}

fn take_field(edit tank: Tank, field: Str, row: TankRow, lander: Lander) {
  match field {
    "name" => tank.name = row.name
    "size" => tank.size = row.size
    "unusable" => tank.unusable = row.unusable
    "release" => tank.leaves_after = phase_id_labeled(lander, row.release)
    else => panic("the other columns can't be edited")
  }
}

fn apply(edit lander: Lander, edits: [grid.Edit<TankRow>]) {
  var changed = List<Tank>()
  for edited in edits {
    tank = lander.tanks.first_where(each => each.id == edited.after.id) else continue
    changed.push(with_edit(tank, edited, lander, take_field))
  }

  lander.replace_tanks(changed)
}

live columns: List<Column> = [
  column("name", "Tank", sortable: false),
  column("size", "Size", sortable: false, width: 116),
  column("unusable", "Unusable propellant", sortable: false, width: 148),
  column("release", "Leaves after", sortable: false, options: release_cell.options, width: 132),
  derived("load", "Load", width: 116),
  derived("margin", "Margin", width: 116),
]

pub view TanksGrid() {
  live rows = List.filled_by(design.current.tanks.size, at => row_at(at))
  live table = data_table.table(@rows, row => "{row.id}", @columns, is_paged: false)
  live sheet = saving_sheet(@table, apply)

  fn add_tank() {
    if not design.change(lander => { lander.add_tank(Tank { id: 0, name: "New tank" }) }) { return }
    await name_last_row(@sheet.cursor, @rows.size)
  }

  <div class="toolbar">
    <button class="primary" on.click={await add_tank()}><Icon name={icons.plus}/>"Add tank"</button>
    if @sheet.cursor.cell is some(cell) { <RemoveTank at={cell.line}/> }
  </div>
  <Spreadsheet table={@table} cursor={@sheet.cursor} label="Propellant tanks">
    view cell(row, field) {
      match field {
        "name" => <TankName id={row.id}/>
        "size" => <MassCell mass={row.size}/>
        "unusable" => <MassCell mass={row.unusable}/>
        "release" => <ReleaseCell label={row.release}/>
        "load" => <MassCell mass={row.load}/>
        else => <b><MassCell mass={row.margin}/></b>
      }
    }
  </Spreadsheet>
  <p class="note">
    "A tank's load is what its phases burn, plus its unusable propellant, which goes with it when it "
    "leaves. Masses are in kg. Choose each phase's tank under Burns, and list a tank's hardware "
    "under Parts."
  </p>
}

// Namesakes are drawn with their numbers, which aren't part of the name that's edited.
view TankName(id: Int) {
  at = design.current.tanks.find_where(tank => tank.id == id) else return

  {design.tank_labels[at]}
}

// This acts on the tank that the cursor is in.
view RemoveTank(at: Size) {
  tank = design.current.tanks.get(at) else return

  <span class="end muted row-name">{design.tank_labels[at]}</span>
  <button on.click={design.change(lander => lander.remove_tank(tank.id))}>
    <Icon name={icons.trash_2}/>"Remove"
  </button>
}
