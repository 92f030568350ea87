// What added hardware grows into by launch, and how much of the payload margin it eats.
import fields
import extra/data_table { Column, column }
import ../design
import ../rules/releases { Release }
import ../rules/cost { Cost, capacity_with, cost_of }
import ../rules/units { Grams, kilogram }
import ../wording { exact_kg, share }
import ./numbers { Kilograms }

fn list_pieces(extra: Grams, burned: [Grams]) -> Text {
  var text = "The hardware: {exact_kg(extra)}"
  for at, phase in design.current.phases {
    if burned.get(at) is some(grams) and grams > 0 {
      text.add(" · {phase.name}: {exact_kg(grams)}")
    }
  }

  text
}

// The hardware, and then the propellant that it adds to each burn. A pointer reads one piece at a
// time, and the keyboard reads them all from the whole bar.
pub view CostBar(extra: Grams, burned: [Grams], full_scale: Grams) {
  pieces = list_pieces(extra, burned)

  <span class="cost-bar" role="img" tabindex="0" aria-label={pieces} data-tip={pieces}>
    <span
      class="hardware"
      style.width="{share(extra, full_scale)}%"
      data-tip="The hardware: {exact_kg(extra)}"
    ></span>
    for at, phase in design.current.phases {
      grams = burned.get(at) else continue
      <span
        class="propellant"
        style.width="{share(grams, full_scale)}%"
        data-tip="{phase.name}: {exact_kg(grams)}"
      >
        if share(grams, full_scale) >= 18.0 { <small>{phase.name}</small> }
      </span>
    }
  </span>
}

// The cost of hardware that's aboard for this many burns, with the booked payload.
pub fn cost_for(extra: Size, leg_count: Size) -> Cost? {
  cost_of(design.route, design.current.terms.payload.units, extra, leg_count)
}

// The last two are none if the lander wouldn't then fit with any payload.
data CostRow is fields.Fields {
  label: Text,
  burned: List<Grams>,
  launch_mass: Grams,
  payload_lost: Grams?,
  margin_left: Grams?,
}

fn row_of(release: Release, extra: Size) -> CostRow? {
  terms = design.current.terms
  found = try cost_for(extra, release.leg_count)
  after = capacity_with(design.route, terms.launch_limit, extra, release.leg_count)
  CostRow {
    label: release.label,
    burned: found.burned,
    launch_mass: found.launch_mass,
    payload_lost: difference(design.budget.capacity?.payload, after),
    margin_left: difference(after, terms.payload.units),
  }
}

fn difference(from: Size?, less: Size?) -> Grams? { (try from) - (try less) }

live columns: List<Column> = [
  column("label", "If it leaves after", sortable: false, width: 124),
  column("bar", "Hardware, and propellant for each burn", has_data: false),
  column("launch_mass", "At launch", sortable: false, width: 100),
  column("payload_lost", "Payload lost", sortable: false, width: 106),
  column("margin_left", "Payload margin left", sortable: false, width: 190),
]

// The bar is full when all of today's payload margin is left.
view MarginLeft(left: Grams) {
  today = design.budget.capacity?.margin else return

  <span class="margin-left">
    <span class="track"><span style.width="{share(max(left, 0), today.abs())}%"></span></span>
    <Kilograms grams={left}/>
  </span>
}

pub view ExtraMass() {
  var kilograms = 1
  live extra = @kilograms * kilogram
  live rows = design.releases.filter_map(release => row_of(release, @extra))
  live full_scale = @rows.map(row => row.launch_mass).max() else 0
  live table = data_table.table(@rows, row => row.label, @columns, is_paged: false)

  <section class="panel" id="extra-mass" aria-label="Extra mass">
    <div class="toolbar">
      <h2>"What {@kilograms.with_noun("more kilogram", "more kilograms")} would cost"</h2>
      <label class="end field">
        "Add more"
        <input type="range" min="1" max="100" value={edit @kilograms}/>
      </label>
    </div>
    <data_table.Table
      table={@table}
      label="Cost by release"
      class="costs"
      cards={false}
      empty="The propellant is off the scale."
    >
      view cell(row, field) {
        match field {
          "bar" => <CostBar extra={@extra} burned={row.burned} full_scale={@full_scale}/>
          "launch_mass" => <b><Kilograms grams={row.launch_mass}/></b>
          "payload_lost" => if row.payload_lost is some(grams) {
            <Kilograms grams={grams}/>
          } else {
            "–"
          }
          "margin_left" => if row.margin_left is some(grams) {
            <MarginLeft left={grams}/>
          } else {
            <span class="negative">"Nothing fits"</span>
          }
          else => "{row.label}"
        }
      }
    </data_table.Table>
    <p class="note">
      "Hardware needs propellant for every burn that it's aboard for, and so does that propellant. "
      "Each row flies the whole mission again with the extra mass, which gets no growth allowance."
    </p>
  </section>
}
