// Claims that each quoted cost comes true once the change is made. The page never calls these.
import ../budget { budget_of }
import ../cost { capacity_with, cost_of, differs_by, saved_without }
import ../lander { Lander, is_aboard, most_parts }
import ../manifest { hardware_aboard, route_of }
import ../parts { Part }
import ../releases { Release, release_after, releases_of }

// A line's true cost is the launch margin that the budget gains when that line is really removed.
pub fn true_cost_comes_true(lander: Lander, at: Size) -> Bool {
  require at < lander.parts.size

  claim result

  (part, terms, route) = (lander.parts[at], lander.terms, route_of(lander))
  release = release_after(releases_of(lander.phases), part.leaves_after)
  quoted =
    saved_without(route, terms.payload.units, part.predicted(terms.allowances), release.leg_count)

  var lighter = copy lander
  lighter.remove_part(part.id)
  new_route = route_of(lighter)
  proof routes_are_one_part_apart(lander, lighter, at, release)
  before = budget_of(route, terms).loaded else return quoted is none
  after = budget_of(new_route, lighter.terms).loaded else return quoted is none
  quoted == some(after.launch_margin - before.launch_margin)
}

// What's quoted for extra mass is what the budget says once a part of that dry mass is really
// added.
pub fn extra_cost_comes_true(lander: Lander, part: Part, release: Release) -> Bool {
  require releases_of(lander.phases).has(release) and part.leaves_after == release.phase_id
  require lander.parts.size < most_parts

  claim succeeds and result

  (terms, route) = (lander.terms, route_of(lander))
  extra = part.predicted(terms.allowances)
  quoted = cost_of(route, terms.payload.units, extra, release.leg_count)
  quoted_capacity = capacity_with(route, terms.launch_limit, extra, release.leg_count)

  var heavier = copy lander
  heavier.add_part(part)
  new_route = route_of(heavier)
  proof routes_are_one_part_apart(heavier, lander, lander.parts.size, release)
  new_budget = budget_of(new_route, heavier.terms)
  if quoted_capacity != new_budget.capacity?.payload { return false }
  before = budget_of(route, terms).loaded else return quoted is none
  after = new_budget.loaded else return quoted is none
  cost = quoted else return false
  cost.launch_mass == before.launch_margin - after.launch_margin
    and cost.burned.sum() == after.flight.propellant - before.flight.propellant
    and cost.burned == List.filled_by(
      lander.phases.size,
      at => after.flight.burns[at].burned - before.flight.burns[at].burned,
    )
}

proof fn routes_are_one_part_apart(full: Lander, bare: Lander, at: Size, release: Release) {
  require at < full.parts.size and bare.parts == full.parts.without(at)
  require bare.phases == full.phases and bare.tanks == full.tanks and bare.terms == full.terms
  require bare.payload_leaves_after == full.payload_leaves_after
  require releases_of(full.phases).has(release) and release.phase_id == full.parts[at].leaves_after
  require route_of(full) returns _ and route_of(bare) returns _

  spec mass = full.parts[at].predicted(full.terms.allowances)
  claim differs_by(route_of(full), route_of(bare), mass, release.leg_count)

  // Counting a release's legs picks out just the burns that the manifest has the part aboard for.
  prove every leg in 0..full.phases.size {
    hardware_aboard(full, leg)
      == hardware_aboard(bare, leg) + (if leg < release.leg_count { mass } else { 0 })
  } by {
    // This is the link between the two ways of saying when a part leaves.
    prove is_aboard(full.phases, release.phase_id, leg) == (leg < release.leg_count)
  }
}
