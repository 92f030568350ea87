// The choices for when something leaves the lander: after each phase in turn, and then never.
import unicode
import ./labels { can_be_told_apart, with_number }
import ./lander { Lander, Phase }
import ./tanks { tank_labels }
import ./units { Grams }

// `leg_count` is how many burns it's aboard for.
pub data Release { key place: Size, label: Text, phase_id: Int?, leg_count: Size }

pub const stays_aboard = "Stays aboard"
const payload_name = "Customer payload"

pub fn releases_of(phases: [Phase]) -> List<Release> {
  claim result.size == phases.size + 1
  claim every at, release in result { release.place == at }
  claim every at, phase in phases {
    result[at].phase_id == some(phase.id) and result[at].leg_count == at + 1
  }

  claim result[phases.size]
    == Release { place: phases.size, label: stays_aboard, phase_id: none, leg_count: phases.size }
  claim every at, release in result {
    every earlier in 0..at { result[earlier].label != release.label }
  }

  labels = labels_of(phases)
  List.filled_by(labels.size, place => Release {
    place,
    label: labels[place],
    phase_id: phases.get(place)?.id,
    leg_count: min(place + 1, phases.size),
  })
}

fn labels_of(phases: [Phase]) -> List<Text> {
  claim result.size == phases.size + 1 and result[phases.size] == stays_aboard
  claim every at, label in result {
    every earlier in 0..at { result[earlier] != label }
  }

  var labels = phases.map(phase => "{unicode.trim(phase.name)}")
  labels.push(stays_aboard)
  if can_be_told_apart(labels) { return labels }

  var numbered = List.filled_by(phases.size, at => with_number(at + 1, labels[at]))
  numbered.push(stays_aboard)
  numbered
}

pub fn release_after(releases: [Release], phase_id: Int?) -> Release {
  claim releases.has(result) and result.phase_id == phase_id

  releases.first_where(release => release.phase_id == phase_id)
    else panic("a lander only refers to phases that it has")
}

pub fn release_labeled(releases: [Release], label: Str) -> Release? {
  claim (result is none) == every release in releases { release.label != label }

  releases.first_where(release => release.label == label)
}

// Whatever the phases are called, a label leads back to its own choice and to no other.
pub proof fn labels_read_back(phases: [Phase]) {
  spec choices = releases_of(phases)
  claim every choice in choices { release_labeled(choices, choice.label) == some(choice) }
}

pub data Departure { name: Text, mass: Grams }

// A tank takes its unusable propellant with it. Its hardware is among the parts.
fn tanks_leaving(lander: Lander, phase_id: Int) -> List<Departure> {
  claim result.sum(departure => departure.mass) == unusable_released(lander, phase_id)
  claim result.size <= lander.tanks.size
  claim every departure in result { 0 <= departure.mass <= 1_000_000_000 }

  labels = tank_labels(lander.tanks)
  var found = List<Departure>()
  for at, tank in lander.tanks {
    if tank.leaves_after == some(phase_id) {
      found.push(Departure { name: labels[at], mass: tank.unusable.units })
    }
  }

  found
}

// What leaves the lander after one phase's burn.
pub fn departures(lander: Lander, phase_id: Int) -> List<Departure> {
  var found = tanks_leaving(lander, phase_id)
    + lander.parts
      .filter(part => part.leaves_after == some(phase_id))
      .map(part => Departure { name: part.name, mass: part.predicted(lander.terms.allowances) })
  if lander.payload_leaves_after == some(phase_id) {
    found.push(Departure { name: payload_name, mass: lander.terms.payload.units })
  }

  found
}

// The names of what leaves after a phase: the payload, then tanks, and then parts.
pub fn names_leaving(lander: Lander, phase_id: Int) -> List<Text> {
  var names = tanks_leaving(lander, phase_id).map(departure => departure.name)
    + lander.parts.filter(part => part.leaves_after == some(phase_id)).map(part => part.name)
  if lander.payload_leaves_after == some(phase_id) { names.insert(0, payload_name) }
  names
}

pub spec fn unusable_released(lander: Lander, phase_id: Int) -> Grams {
  lander.tanks.sum(tank => if tank.leaves_after == some(phase_id) {
    tank.unusable.units
  } else {
    0
  })
}

pub fn mass_released(lander: Lander, phase_id: Int) -> Grams {
  spec leaving = lander.parts.filter(part => part.leaves_after == some(phase_id))
  spec payload = if lander.payload_leaves_after == some(phase_id) {
    lander.terms.payload.units
  } else {
    0
  }

  claim result
    == leaving.sum(part => part.predicted(lander.terms.allowances))
      + payload
      + unusable_released(lander, phase_id)

  found = departures(lander, phase_id)

  // No line is over twenty billion kilograms, so the sum can't overflow.
  proof sum_bounds(found, departure => departure.mass, 0, 20_000_000_000_000)
  found.sum(departure => departure.mass)
}

test "phases are numbered only if their names don't tell them apart" {
  hop = Phase { id: 7, name: "Hop" }
  expect releases_of([hop]).map(release => release.label) == ["Hop", "Stays aboard"]
  expect releases_of([hop, Phase { id: 3, name: "hop" }]).map(release => release.label)
    == ["1. Hop", "2. hop", "Stays aboard"]
}

test "phases are numbered if their names only differ in what can't be seen" {
  unseen = each(" ", "\t", "\n", "\u{a0}", "\u{ad}", "\u{200b}", "\u{200e}", "\u{feff}")
  name = each("{unseen}Trim burn", "Trim {unseen}burn", "Trim {unseen} burn", "Trim burn{unseen}")
  phases = [Phase { id: 1, name: "Trim burn" }, Phase { id: 2, name }]
  expect releases_of(phases)[0].label == "1. Trim burn"
}
