// The "Leaves after" column, which parts and tanks both have.
import extra/data_table { FilterOption }
import ../design
import ../rules/lander { Lander, Refusal }
import ../rules/releases { release_labeled, releases_of, stays_aboard }

pub live options =
  design.releases.map(each => FilterOption { value: each.label, label: each.label })

// A cell that's been cleared means that the thing stays aboard.
pub fn phase_id_labeled(lander: Lander, label: Str) -> Int? {
  if label.is_empty() { return none }
  release = release_labeled(releases_of(lander.phases), label) else fail Refusal.no_such_phase
  release.phase_id
}

pub view ReleaseCell(label: Str) { <span class.muted={label == stays_aboard}>{label}</span> }
