import ./rules/lander { Phase }
import ./samples

const cargo_releases = releases_of(samples.cargo.phases)

test "exported parts read back as they were typed, with no growth in them" {
  var lander = copy samples.cargo
  for name in [`Strut, 12" long`, "=Spare", "-X panel", "Two\tcolumns"] {
    lander.add_part(Part { id: 0, name, unit_mass: 0.001 })
  }

  expect read_parts(write(lander), cargo_releases)
    == :parts(lander.parts.map(part => Part { ..part, id: 0 }))
}

// These are alike, or like a label that the page makes, or special to a spreadsheet.
const awkward_names: List<Name> = [
  "Hop",
  " hop ",
  "1. Hop",
  "2. hop",
  "stays ABOARD",
  "Caf\u{e9}",
  "Cafe\u{301}",
  "=Hop",
  "'=Hop",
  `Trim, "fine"; 2`,
]

test "exported parts keep their phases, however those are named" {
  for first in awkward_names {
    for second in awkward_names {
      var lander = Lander("Test")
      lander.add_part(Part { id: 0, name: "Frame" })
      for name in [first, second] {
        id = lander.add_phase(Phase { id: 0, name })
        lander.add_part(Part { id: 0, name: "Tank", leaves_after: id })
      }

      expect read_parts(write(lander), releases_of(lander.phases))
        == :parts(lander.parts.map(part => Part { ..part, id: 0 }))
    }
  }
}

test "pasted cells can be in any case, have an inch mark, and leave the release blank" {
  dish = Part {
    id: 0,
    name: `12" dish`,
    subsystem: :comms,
    quantity: 2,
    unit_mass: 1.5,
    maturity: :layout,
  }

  expect read_parts("12\" dish\tCOMMS\t layout\t\t2\t1.5\n\t\t\n", cargo_releases) == :parts([dish])
}

test "a bad row is named, with what's wrong" {
  for (row, problem) in [
    ("A,Power,Layout,,1", "it needs six cells, and has 5."),
    ("A,Power,Layout,,1,1,250", "it needs six cells, and has 7."),
    (",Power,Layout,,1,1", "the part has no name."),
    ("A,Power,Guess,,1,1", "“Guess” isn't one of Estimated, Layout, Detailed, Existing, Weighed."),
    ("A,Power,Layout,,1.5,1", "“1.5” isn't a quantity from 0 to 9999."),
    ("A,Power,Layout,,1,-2", "“-2” isn't a mass in kg, such as 12.5 or 0.655."),
  ] {
    expect read_parts("B,Power,Layout,Braking,1,1\n{row}", cargo_releases)
      == :problem("Row 2: {problem}")
  }
}

test "a tank of 1,250 kg with a remark after it isn't read as 1 kg" {
  expect read_parts("Tank,Power,Layout,,1,1,250,spare", cargo_releases)
    == :problem("Row 1: it needs six cells, and has 8.")
}

// Each is a way of writing a number, and what the writer means by it.
const written_quantities: List<(Text, Int)> = [("2", 2), ("1200", 1200), ("1,200", 1200)]

const written_masses: List<(Text, Kg)> = [
  ("8", 8),
  ("0.005", 0.005),
  ("0,005", 0.005),
  ("1,250", 1250),
  ("1,250.5", 1250.5),
  ("1.250,5", 1250.5),
  ("1,000,000", 1_000_000),
]

test "a row's numbers are read as they were meant, or the row is refused" {
  separator = each(",", ", ", ";", "\t")
  (quantity, meant_quantity) = each(written_quantities)
  (mass, meant_mass) = each(written_masses)
  for rest in ["", "|", "||", "|spare", "|spare|", "|3.5", "|0.150|1.150"] {
    row = "Tank|Power|Layout||{quantity}|{mass}{rest}".replace("|", separator)
    if read_parts(row, cargo_releases) is :parts(found) {
      expect found.size == 1
      expect found[0].quantity == meant_quantity and found[0].unit_mass == meant_mass
    } else {
      expect quantity.has(',') or mass.has(',') or not rest.is_empty()
    }
  }
}

test "an export's rows are read on their own, or after a spreadsheet has changed them" {
  for text in [
    "Tank,Power,Layout,,1,80.000,12.000,92.000",
    "Tank\tPower\tLayout\t\t1\t80\t15\t115",
    "{write(Lander("Empty"))}Tank,Power,Layout,,1,80,15,115",
    "{write(Lander("Empty"))}Tank,Power,Layout,,1,80,,",
  ] {
    expect read_parts(text, cargo_releases) is :parts([tank]) and tank.unit_mass == 80
  }
}

test "an export reads back when a phase's name has several lines with semicolons" {
  var lander = Lander("Test")
  id = lander.add_phase(Phase { id: 0, name: "Brake;\nhover;\nland;" })
  tank = Part { id: 0, name: "Tank", leaves_after: id }
  lander.add_part(tank)
  expect read_parts(write(lander), releases_of(lander.phases)) == :parts([tank])
}

test "an export reads back whatever its names are" (part: Name, first: Name, second: Name) {
  var lander = Lander("Test")
  lander.add_phase(Phase { id: 0, name: first })
  id = lander.add_phase(Phase { id: 0, name: second })
  lander.add_part(Part { id: 0, name: part, unit_mass: 1250, leaves_after: id })
  expect read_parts(write(lander), releases_of(lander.phases)) is :parts([found])
    and found.name == unicode.trim(part)
    and found.unit_mass == 1250
    and found.leaves_after == some(id)
}
