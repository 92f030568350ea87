// The choices for when something leaves the lander: after each phase in turn, and then never.
import unicode
import ./labels { can_be_told_apart, label_offered, with_number }
import ./lander { Phase }

// `leg_count` is how many burns it's aboard for.
pub data Release { key place: Size, label: Text, phase_id: Int?, leg_count: Size }

pub const stays_aboard = "Stays aboard"

pub fn releases_of(phases: [Phase]) -> List<Release> {
  claim result.size == phases.size + 1
  claim every at, release in result { release.place == at }
  claim every at, phase in phases {
    result[at].phase_id == some(phase.id) and result[at].leg_count == at + 1
  }

  claim result[phases.size]
    == Release { place: phases.size, label: stays_aboard, phase_id: none, leg_count: phases.size }
  claim every at, release in result {
    every earlier in 0..at { result[earlier].label != release.label }
  }

  labels = labels_of(phases)
  List.filled_by(labels.size, place => Release {
    place,
    label: labels[place],
    phase_id: phases.get(place)?.id,
    leg_count: min(place + 1, phases.size),
  })
}

fn labels_of(phases: [Phase]) -> List<Text> {
  claim result.size == phases.size + 1 and result[phases.size] == stays_aboard
  claim every at, label in result {
    every earlier in 0..at { result[earlier] != label }
  }

  var labels = phases.map(phase => "{unicode.trim(phase.name)}")
  labels.push(stays_aboard)
  if can_be_told_apart(labels) { return labels }

  var numbered = List.filled_by(phases.size, at => with_number(at + 1, labels[at]))
  numbered.push(stays_aboard)
  numbered
}

pub fn release_after(releases: [Release], phase_id: Int?) -> Release {
  claim releases.has(result) and result.phase_id == phase_id

  releases.first_where(release => release.phase_id == phase_id)
    else panic("a lander only refers to phases that it has")
}

pub fn release_labeled(releases: [Release], label: Str) -> Release? {
  claim (result is none) == every release in releases { release.label != label }

  releases[try label_offered(releases.map(release => release.label), label)]
}

// Whatever the phases are called, a label leads back to its own choice and to no other.
pub proof fn labels_read_back(phases: [Phase]) {
  spec choices = releases_of(phases)
  claim every choice in choices { release_labeled(choices, choice.label) == some(choice) }
}

test "phases are numbered only if their names don't tell them apart" {
  hop = Phase { id: 7, name: "Hop" }
  expect releases_of([hop]).map(release => release.label) == ["Hop", "Stays aboard"]
  expect releases_of([hop, Phase { id: 3, name: "hop" }]).map(release => release.label)
    == ["1. Hop", "2. hop", "Stays aboard"]
}

test "phases are numbered if their names only differ in what can't be seen" {
  unseen = each(" ", "\t", "\n", "\u{a0}", "\u{ad}", "\u{200b}", "\u{200e}", "\u{feff}")
  name = each("{unseen}Trim burn", "Trim {unseen}burn", "Trim {unseen} burn", "Trim burn{unseen}")
  phases = [Phase { id: 1, name: "Trim burn" }, Phase { id: 2, name }]
  expect releases_of(phases)[0].label == "1. Trim burn"
}
