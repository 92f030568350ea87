// The choices for when something leaves the lander: after each phase in turn, and then never.
import unicode
import ./rules/lander { Lander, Phase }
import ./rules/units { Grams }

// `leg_count` is how many burns it's aboard for.
pub data Release { key place: Size, label: Text, phase_id: Int?, leg_count: Size }

pub const stays_aboard = "Stays aboard"

// A label has to tell its phase apart in a list or a pasted cell, so if any two would be alike,
// they're all numbered.
pub fn releases_of(phases: [Phase]) -> List<Release> {
  var names = Set.of(phases.map(phase => unicode.name_key(phase.name)))
  names.add(unicode.name_key(stays_aboard))
  are_distinct = names.size == phases.size + 1

  var releases = List<Release>()
  for place, phase in phases {
    name = unicode.trim(phase.name)
    label = if are_distinct { "{name}" } else { "{place + 1}. {name}" }
    releases.push(Release { place, label, phase_id: phase.id, leg_count: place + 1 })
  }

  releases.push(Release {
    place: phases.size,
    label: stays_aboard,
    phase_id: none,
    leg_count: phases.size,
  })

  releases
}

pub fn release_after(releases: [Release], phase_id: Int?) -> Release {
  releases.first_where(release => release.phase_id == phase_id)
    else panic("a lander only refers to phases that it has")
}

pub data Departure { name: Text, mass: Grams }

// What leaves the lander after one phase's burn.
pub fn departures(lander: Lander, phase_id: Int) -> List<Departure> {
  var found = lander.parts
    .filter(part => part.leaves_after == some(phase_id))
    .map(part => Departure { name: part.name, mass: part.predicted(lander.terms.allowances) })
  if lander.payload_leaves_after == some(phase_id) {
    found.push(Departure { name: "Customer payload", mass: lander.terms.payload.units })
  }

  found
}

test "phases are numbered only if their names don't tell them apart" {
  hop = Phase { id: 7, name: "Hop" }
  expect releases_of([hop]).map(release => release.label) == ["Hop", "Stays aboard"]
  expect releases_of([hop, Phase { id: 3, name: "hop" }]).map(release => release.label)
    == ["1. Hop", "2. hop", "Stays aboard"]
}
