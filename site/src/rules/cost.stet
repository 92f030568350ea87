// What extra hardware really costs. Each answer comes from flying the mission again with it aboard.
import ./budget { budget_of }
import ./capacity { largest_payload }
import ./flight { Route, burned_from, fly }
import ./lander { Lander, is_aboard, most_parts }
import ./manifest { hardware_aboard, route_of }
import ./parts { Part }
import ./releases { Release, release_after, releases_of }
import ./rocket
import ./units { Grams, Mass }

// `burned` is the extra propellant for each leg, and `launch_mass` is all of that and the hardware.
pub data Cost { burned: List<Grams>, launch_mass: Grams }

spec fn differs_by(changed: Route, route: Route, extra: Grams, leg_count: Size) -> Bool {
  changed.dry == route.dry + extra
    and changed.unusable == route.unusable
    and changed.tanks == route.tanks
    and changed.legs.size == route.legs.size
    and every at, leg in route.legs {
      changed.legs[at].hardware == leg.hardware + (if at < leg_count { extra } else { 0 })
        and changed.legs[at].ratio == leg.ratio
        and changed.legs[at].has_payload == leg.has_payload
        and changed.legs[at].tank_id == leg.tank_id
        and changed.legs[at].unusable == leg.unusable
    }
}

// The route with more or less of the hardware that's aboard for the first `leg_count` legs.
fn with_extra(take route: Route, extra: Grams, leg_count: Size) -> Route {
  claim differs_by(result, old route, extra, leg_count)

  route.dry += extra
  for at in 0..leg_count { route.legs[at].hardware += extra }

  route
}

// Returns none if the propellant is off the scale.
pub fn cost_of(route: Route, payload: Size, extra: Size, leg_count: Size) -> Cost? {
  // More hardware never saves propellant on any burn, and the pieces of a cost make up the whole.
  claim if result is some(cost) {
    cost.launch_mass == extra + cost.burned.sum() and every grams in cost.burned { grams >= 0 }
  }

  before = try fly(route, payload)
  heavier = with_extra(route, extra, leg_count)
  after = try fly(heavier, payload)
  prove every at in 0..route.legs.size { after.burns[at].burned >= before.burns[at].burned } by {
    extra_needs_more(heavier, route, extra, leg_count, payload, at + 1)
    spec (light, heavy) = (before.burns[at], after.burns[at])
    rocket.heavier_burns_more(
      light.hardware + light.payload + light.propellant_left,
      heavy.hardware + heavy.payload + heavy.propellant_left,
      route.legs[at].ratio,
    )
  }

  Cost {
    burned: List.filled_by(route.legs.size, at => after.burns[at].burned - before.burns[at].burned),
    launch_mass: after.launch_mass - before.launch_mass,
  }
}

proof fn extra_needs_more(
  heavier: Route,
  route: Route,
  extra: Size,
  leg_count: Size,
  payload: Size,
  from: Size,
) {
  require differs_by(heavier, route, extra, leg_count)
  decreases route.legs.size - from

  claim burned_from(route, payload, from) <= burned_from(heavier, payload, from)

  if from < route.legs.size {
    extra_needs_more(heavier, route, extra, leg_count, payload, from + 1)
  }
}

// How much lighter the launch would be without some hardware that the route already has.
pub fn saved_without(route: Route, payload: Size, hardware: Size, leg_count: Size) -> Grams? {
  before = try fly(route, payload)
  after = try fly(with_extra(route, -hardware, leg_count), payload)
  before.launch_mass - after.launch_mass
}

// Returns none if the lander wouldn't then fit even with no payload.
pub fn capacity_with(route: Route, launch_limit: Mass, extra: Size, leg_count: Size) -> Size? {
  largest_payload(with_extra(route, extra, leg_count), launch_limit)
}

// A line's true cost is the launch margin that the budget gains when that line is really removed.
pub fn true_cost_comes_true(lander: Lander, at: Size) -> Bool {
  require at < lander.parts.size

  claim result

  (part, terms, route) = (lander.parts[at], lander.terms, route_of(lander))
  release = release_after(releases_of(lander.phases), part.leaves_after)
  quoted =
    saved_without(route, terms.payload.units, part.predicted(terms.allowances), release.leg_count)

  var lighter = copy lander
  lighter.remove_part(part.id)
  new_route = route_of(lighter)
  proof routes_are_one_part_apart(lander, lighter, at, release)
  before = budget_of(route, terms).loaded else return quoted is none
  after = budget_of(new_route, lighter.terms).loaded else return quoted is none
  quoted == some(after.launch_margin - before.launch_margin)
}

// What's quoted for extra mass is what the budget says once a part of that dry mass is really
// added.
pub fn extra_cost_comes_true(lander: Lander, part: Part, release: Release) -> Bool {
  require releases_of(lander.phases).has(release) and part.leaves_after == release.phase_id
  require lander.parts.size < most_parts

  claim succeeds and result

  (terms, route) = (lander.terms, route_of(lander))
  extra = part.predicted(terms.allowances)
  quoted = cost_of(route, terms.payload.units, extra, release.leg_count)
  quoted_capacity = capacity_with(route, terms.launch_limit, extra, release.leg_count)

  var heavier = copy lander
  heavier.add_part(part)
  new_route = route_of(heavier)
  proof routes_are_one_part_apart(heavier, lander, lander.parts.size, release)
  new_budget = budget_of(new_route, heavier.terms)
  if quoted_capacity != new_budget.capacity?.payload { return false }
  before = budget_of(route, terms).loaded else return quoted is none
  after = new_budget.loaded else return quoted is none
  cost = quoted else return false
  cost.launch_mass == before.launch_margin - after.launch_margin
    and cost.burned.sum() == after.flight.propellant - before.flight.propellant
    and cost.burned == List.filled_by(
      lander.phases.size,
      at => after.flight.burns[at].burned - before.flight.burns[at].burned,
    )
}

proof fn routes_are_one_part_apart(full: Lander, bare: Lander, at: Size, release: Release) {
  require at < full.parts.size and bare.parts == full.parts.without(at)
  require bare.phases == full.phases and bare.tanks == full.tanks and bare.terms == full.terms
  require bare.payload_leaves_after == full.payload_leaves_after
  require releases_of(full.phases).has(release) and release.phase_id == full.parts[at].leaves_after
  require route_of(full) returns _ and route_of(bare) returns _

  spec mass = full.parts[at].predicted(full.terms.allowances)
  claim differs_by(route_of(full), route_of(bare), mass, release.leg_count)

  // Counting a release's legs picks out just the burns that the manifest has the part aboard for.
  prove every leg in 0..full.phases.size {
    hardware_aboard(full, leg)
      == hardware_aboard(bare, leg) + (if leg < release.leg_count { mass } else { 0 })
  } by {
    // This is the link between the two ways of saying when a part leaves.
    prove is_aboard(full.phases, release.phase_id, leg) == (leg < release.leg_count)
  }
}
