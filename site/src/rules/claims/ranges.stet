// The other claims only cover calls that return. These say that, for any lander, the calls that the
// page makes never overflow or panic. They leave out the exponential, which is only tested.
// The page never calls these.
import ../budget { budget_of }
import ../cost { capacity_with, cost_of, saved_without }
import ../departures { mass_released }
import ../lander { Lander }
import ../manifest { route_of }
import ../releases { release_after, releases_of }
import ../rocket
import ../timeline { held_in, left_in_tank, subsystem_masses, timeline_of }
import ../units { Mass }

pub fn budget_has_an_answer(lander: Lander) {
  claim never panics except [rocket.mass_ratio]

  loaded = budget_of(route_of(lander), lander.terms).loaded else return
  _ = timeline_of(lander, loaded.flight)
}

pub fn each_tank_has_an_answer(lander: Lander, place: Size, at: Size) {
  require place < lander.tanks.size and at <= lander.phases.size

  claim never panics except [rocket.mass_ratio]

  loaded = budget_of(route_of(lander), lander.terms).loaded else return
  _ = held_in(lander, loaded.flight, lander.tanks[place], at)
  if at < lander.phases.size { _ = left_in_tank(lander, loaded.flight, at) }
}

pub fn each_column_has_an_answer(lander: Lander, at: Size) {
  require at <= lander.phases.size

  claim never panics

  _ = subsystem_masses(lander, at)
  if lander.phases.get(at) is some(phase) { _ = mass_released(lander, phase.id) }
}

pub fn true_cost_has_an_answer(lander: Lander, at: Size) {
  require at < lander.parts.size

  claim never panics except [rocket.mass_ratio]

  (part, terms, route) = (lander.parts[at], lander.terms, route_of(lander))
  release = release_after(releases_of(lander.phases), part.leaves_after)
  _ = saved_without(route, terms.payload.units, part.predicted(terms.allowances), release.leg_count)
}

pub fn extra_cost_has_an_answer(lander: Lander, extra: Mass, leg_count: Size) {
  require leg_count <= lander.phases.size

  claim never panics except [rocket.mass_ratio]

  (terms, route) = (lander.terms, route_of(lander))
  _ = cost_of(route, terms.payload.units, extra.units, leg_count)
  _ = capacity_with(route, terms.launch_limit, extra.units, leg_count)
}
