// The parts list as rows for a spreadsheet, and back.
import csv
import unicode
import ./rules/releases { Release, release_after, releases_of, stays_aboard }
import ./rules/growth { Maturity }
import ./rules/labels { label_imported }
import ./rules/lander { Lander }
import ./rules/parts { Part, Quantity, Subsystem }
import ./rules/units { Kg, Mass, Name }

// Only these columns are read, so a mass that already has its allowance never gets a second.
pub const headings: List<Text> = [
  "Part", "Subsystem", "Maturity", "Leaves after", "Qty", "Each (kg)",
]

const export_headings: List<Text> = headings + ["Growth (kg)", "Dry mass (kg)"]

pub fn write(lander: Lander) -> Text {
  releases = releases_of(lander.phases)
  var out = csv.Writer.for_people(',')
  out.write_row(export_headings)
  for part in lander.parts {
    out.write_row([
      part.name,
      part.subsystem.label,
      part.maturity.label,
      release_after(releases, part.leaves_after).label,
      "{part.quantity}",
      "{part.unit_mass}",
      "{Kg.units(part.growth(lander.terms.allowances))}",
      "{Kg.units(part.predicted(lander.terms.allowances))}",
    ])
  }

  // Excel only reads the file as UTF-8 if it begins with a byte order mark.
  "\u{feff}{out.take_text()}"
}

pub type Reading = parts(List<Part>) | problem(Text)

data BadCell { reason: Text }

// The cells may be separated by tabs, commas or semicolons, and the headings may be left out.
pub fn read_parts(text: Str, releases: [Release]) -> Reading {
  is_export = unicode.trim(text).starts_with(export_headings.join(","))
  separator = if is_export { ',' } else { guess_separator(text) }
  repaired = csv.repair(text, separator, leniency: csv.Leniency { quotes: :allow_bare })
  rows = csv.rows(repaired, separator) catch problem { return :problem("{problem}") }

  var found = List<Part>()
  for at, row in rows {
    cells = row.map(cell => "{unicode.trim(csv.unescape_formula(cell))}")
    if cells.all(cell => cell.is_empty()) or cells.starts_with(headings) { continue }
    typed = typed_cells(cells, may_be_cut: separator == ',' and not is_export)
    part = read_part(typed, releases) catch bad { return :problem("Row {at + 1}: {bad.reason}") }
    found.push(part)
  }

  :parts(found)
}

fn guess_separator(text: Str) -> csv.Separator {
  if text.cut('\n').0.has('\t') { '\t' } else { csv.guess_separator(text) }
}

// Drops the two cells that an export adds. Commas can also add cells, by cutting "1,250" in two, so
// where that may have happened, all three masses need their decimal points.
fn typed_cells(cells: [Text], may_be_cut: Bool) -> [Text] {
  [_, _, _, _, _, mass, growth, dry] = cells else return cells
  if may_be_cut and not (mass.has('.') and growth.has('.') and dry.has('.')) { return cells }
  cells[..headings.size]
}

fn read_part(cells: [Text], releases: [Release]) -> Part {
  [name, subsystem, maturity, release, quantity, mass] = cells
    else fail BadCell { reason: "it needs six cells, and has {cells.size}." }
  leaves = if release.is_empty() { stays_aboard } else { release[..] }

  Part {
    id: 0,
    name: Name.of(name) else fail BadCell { reason: "the part has no name." },
    subsystem: Subsystem.all[read_choice(subsystem, Subsystem.all.map(each => "{each.label}"))],
    maturity: Maturity.all[read_choice(maturity, Maturity.all.map(each => "{each.label}"))],
    leaves_after: releases[read_choice(leaves, releases.map(each => each.label))].phase_id,
    quantity: read_quantity(quantity)
      else fail BadCell { reason: "“{quantity}” isn't a quantity from 0 to 9999." },
    unit_mass: read_mass(mass)
      else fail BadCell { reason: "“{mass}” isn't a mass in kg, such as 12.5 or 0.655." },
  }
}

fn read_choice(cell: Str, labels: [Text]) -> Size {
  label_imported(labels, cell)
    else fail BadCell { reason: "“{cell}” isn't one of {labels.join(", ")}." }
}

fn read_quantity(text: Str) -> Quantity? { Quantity.of(try text.to_int()) }
fn read_mass(text: Str) -> Mass? { Mass.of(try Kg.read(text)) }
