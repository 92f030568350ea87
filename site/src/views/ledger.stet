// Every subsystem's mass at every phase, with what's burned and released on the way.
import fields
import extra/data_table { Column, column }
import ../design
import ../rules/timeline { Aboard, held_in, subsystem_masses, subsystems_in_use }
import ../rules/units { Grams }
import ./numbers { Kilograms }

// `masses` has one for each phase, and perhaps one more for the mission's end.
data Line is fields.Fields {
  label: Text,
  masses: List<Grams>,
  is_total: Bool = false,
  is_tank: Bool = false,
}

// A tank may be called "Total", or anything else that another line is.
fn Line.id(self) -> Text {
  if @is_tank { "tank {@label}" } else { @label }
}

fn subsystem_lines() -> List<Line> {
  lander = design.current
  by_phase = List.filled_by(lander.phases.size + 1, at => subsystem_masses(lander, at))
  in_use = subsystems_in_use(lander)
  List.filled_by(in_use.size, at => Line {
    label: in_use[at].label,
    masses: by_phase.map(masses => masses[at]),
  })
}

fn tank_lines() -> List<Line> {
  if not design.has_several_tanks { return [] }
  lander = design.current
  loaded = design.budget.loaded else return []
  List.filled_by(lander.tanks.size, place => Line {
    label: design.tank_labels[place],
    masses: List.filled_by(
      lander.phases.size + 1,
      at => held_in(lander, loaded.flight, lander.tanks[place], at),
    ),
    is_tank: true,
  })
}

fn lines_of(states: [Aboard]) -> List<Line> {
  steps = List.filled_by(states.size - 1, at => (states[at], states[at + 1]))
  subsystem_lines()
    + [
      Line { label: "Dry mass", masses: states.map(state => state.hardware), is_total: true },
      Line { label: "Payload", masses: states.map(state => state.payload) },
      Line { label: "Propellant", masses: states.map(state => state.propellant) },
    ]
    + tank_lines()
    + [
      Line { label: "Total", masses: states.map(state => state.total()), is_total: true },
      Line { label: "Burned", masses: steps.map(((from, to)) => from.burned_until(to)) },
      Line { label: "Released", masses: steps.map(((from, to)) => from.released_until(to)) },
    ]
}

fn columns() -> List<Column> {
  width = if design.has_several_tanks { 132 } else { 104 }
  var all: List<Column> = [column("label", "Mass, kg", sortable: false, width: width)]
  for release in design.releases {
    heading = if release.phase_id is none { "At the end" } else { release.label[..] }
    all.push(column("{release.place}", heading, width: 104, numeric: true, has_data: false))
  }

  all
}

pub view Ledger() {
  live lines = design.timeline.map(states => lines_of(states)) else []
  live table = data_table.table(@lines, line => line.id(), columns(), is_paged: false)

  <data_table.Table
    table={@table}
    label="Masses"
    class="sheet pin-first"
    cards={false}
    empty="The propellant is off the scale."
  >
    view cell(line, field) {
      <span class.total={line.is_total} class.in-tank={line.is_tank}>
        if field.to_int() is some(at) {
          if line.masses.get(at) is some(grams) { <Kilograms grams={grams}/> }
        } else {
          {line.label}
        }
      </span>
    }
  </data_table.Table>
  <p class="note">
    "Each column is the lander as that phase begins. "
    "Its total, less what's burned and released, is the next one's."
  </p>
}
