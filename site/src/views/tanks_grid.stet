// Each tank's size and release, and the propellant that its phases need it to hold.
import fields
import icons { Icon }
import extra/data_table { Column, column }
import extra/data_table/grid
import ../design
import ../rules/lander { Lander }
import ../rules/releases { release_after }
import ../rules/tanks { Tank }
import ../rules/units { Kg, Mass, Name }
import ./new_row { name_last_row }
import ./numbers { MassCell }
import ./release_cell { ReleaseCell, phase_labeled }
import ./spreadsheet { Spreadsheet }

// `release` is the label of one of `design.choices`. The load and the margin are none if the
// propellant is off the scale.
data TankRow is fields.Fields {
  id: Int,
  name: Name,
  size: Mass,
  unusable: Mass,
  release: Text,
  load: Kg?,
  margin: Kg?,
}

fn row_at(at: Size) -> TankRow {
  tank = design.current.tanks[at]
  loaded = design.figures.loaded
  TankRow {
    id: tank.id,
    name: tank.name,
    size: tank.size,
    unusable: tank.unusable,
    release: release_after(design.choices, tank.leaves_after).label,
    load: loaded.map(it => Kg.units(it.flight.load(tank))),
    margin: loaded.map(it => Kg.units(it.tank_margins[at])),
  }
}

// Another tab may have changed the rest of the row since the cell was opened, so only the fields
// that were edited are taken. Returns none if the tank has gone.
fn tank_after(lander: Lander, edited: grid.Edit<TankRow>) -> Tank? {
  row = edited.after
  var tank = try lander.tanks.first_where(each => each.id == row.id)
  for field in edited.fields {
    match field {
      "name" => tank.name = row.name
      "size" => tank.size = row.size
      "unusable" => tank.unusable = row.unusable
      "release" => tank.leaves_after = phase_labeled(lander, row.release)
      else => panic("the other columns can't be edited")
    }
  }

  tank
}

fn save(edits: [grid.Edit<TankRow>]) -> Bool {
  design.change(lander => lander.replace_tanks(edits.filter_map(each => tank_after(lander, each))))
}

live columns: List<Column> = [
  column("name", "Tank", sortable: false),
  column("size", "Size", sortable: false, width: 116),
  column("unusable", "Unusable propellant", sortable: false, width: 148),
  column("release", "Leaves after", sortable: false, options: release_cell.options, width: 132),
  column("load", "Load", sortable: false, width: 116, numeric: true, cell_class: "derived"),
  column("margin", "Margin", sortable: false, width: 116, numeric: true, cell_class: "derived"),
]

pub view TanksGrid() {
  live rows = List.filled_by(design.current.tanks.size, at => row_at(at))
  live table = data_table.table(@rows, row => "{row.id}", @columns, is_paged: false)
  live cursor = grid.cursor(
    @table,
    can_edit: (_, field) => field is not "load" | "margin",
    on.edit: if not save(value) { take_back_news() },
  )

  // The grid says that a paste changed its cells, even if the lander refused it.
  fn take_back_news() { @cursor.cancel() }

  fn add_tank() {
    if not design.change(lander => { lander.add_tank(Tank { id: 0, name: "New tank" }) }) { return }
    await name_last_row(@cursor, @rows.size)
  }

  <div class="toolbar">
    <button class="primary" on.click={await add_tank()}><Icon name={icons.plus}/>"Add tank"</button>
    if @cursor.cell is some(cell) { <RemoveTank at={cell.line}/> }
  </div>
  <Spreadsheet table={@table} cursor={@cursor} label="Propellant tanks">
    view cell(row, field) {
      match field {
        "name" => <TankName id={row.id}/>
        "size" => <MassCell mass={row.size}/>
        "unusable" => <MassCell mass={row.unusable}/>
        "release" => <ReleaseCell label={row.release}/>
        "load" => <MassCell mass={row.load}/>
        else => <b><MassCell mass={row.margin}/></b>
      }
    }
  </Spreadsheet>
  <p class="note">
    "A tank's load is what its phases burn, plus its unusable propellant, which goes with it when it "
    "leaves. Masses are in kg. Choose each phase's tank under Burns, and list a tank's hardware "
    "under Parts."
  </p>
}

// Namesakes are drawn with their numbers, which aren't part of the name that's edited.
view TankName(id: Int) {
  at = design.current.tanks.find_where(tank => tank.id == id) else return

  {design.tank_choices[at]}
}

// This acts on the tank that the cursor is in.
view RemoveTank(at: Size) {
  tank = design.current.tanks.get(at) else return

  <span class="end muted row-name">{design.tank_choices[at]}</span>
  <button on.click={design.change(lander => lander.remove_tank(tank.id))}>
    <Icon name={icons.trash_2}/>"Remove"
  </button>
}
