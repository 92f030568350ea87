// What extra hardware really costs. Each answer comes from flying the mission again with it aboard.
import ./capacity { largest_payload }
import ./flight { Route, burned_from, fly }
import ./rocket
import ./units { Grams, Mass }

// `burned` is the extra propellant for each leg, and `launch_mass` is all of that and the hardware.
pub data Cost { burned: List<Grams>, launch_mass: Grams }

pub spec fn differs_by(changed: Route, route: Route, extra: Grams, leg_count: Size) -> Bool {
  changed.dry == route.dry + extra
    and changed.unusable == route.unusable
    and changed.tanks == route.tanks
    and changed.legs.size == route.legs.size
    and every at, leg in route.legs {
      changed.legs[at].hardware == leg.hardware + (if at < leg_count { extra } else { 0 })
        and changed.legs[at].ratio == leg.ratio
        and changed.legs[at].has_payload == leg.has_payload
        and changed.legs[at].tank_id == leg.tank_id
        and changed.legs[at].unusable == leg.unusable
    }
}

// The route with more or less of the hardware that's aboard for the first `leg_count` legs.
fn with_extra(take route: Route, extra: Grams, leg_count: Size) -> Route {
  claim differs_by(result, old route, extra, leg_count)

  route.dry += extra
  for at in 0..leg_count { route.legs[at].hardware += extra }

  route
}

// Returns none if the propellant is off the scale.
pub fn cost_of(route: Route, payload: Size, extra: Size, leg_count: Size) -> Cost? {
  // More hardware never saves propellant on any burn, and the pieces of a cost make up the whole.
  claim if result is some(cost) {
    cost.launch_mass == extra + cost.burned.sum() and every grams in cost.burned { grams >= 0 }
  }

  before = try fly(route, payload)
  heavier = with_extra(route, extra, leg_count)
  after = try fly(heavier, payload)
  prove every at in 0..route.legs.size { after.burns[at].burned >= before.burns[at].burned } by {
    extra_needs_more(heavier, route, extra, leg_count, payload, at + 1)
    spec (light, heavy) = (before.burns[at], after.burns[at])
    rocket.heavier_burns_more(
      light.hardware + light.payload + light.propellant_left,
      heavy.hardware + heavy.payload + heavy.propellant_left,
      route.legs[at].ratio,
    )
  }

  Cost {
    burned: List.filled_by(route.legs.size, at => after.burns[at].burned - before.burns[at].burned),
    launch_mass: after.launch_mass - before.launch_mass,
  }
}

proof fn extra_needs_more(
  heavier: Route,
  route: Route,
  extra: Size,
  leg_count: Size,
  payload: Size,
  from: Size,
) {
  require differs_by(heavier, route, extra, leg_count)
  decreases route.legs.size - from

  claim burned_from(route, payload, from) <= burned_from(heavier, payload, from)

  if from < route.legs.size {
    extra_needs_more(heavier, route, extra, leg_count, payload, from + 1)
  }
}

// How much lighter the launch would be without some hardware that the route already has.
pub fn saved_without(route: Route, payload: Size, hardware: Size, leg_count: Size) -> Grams? {
  before = try fly(route, payload)
  after = try fly(with_extra(route, -hardware, leg_count), payload)
  before.launch_mass - after.launch_mass
}

// Returns none if the lander wouldn't then fit even with no payload.
pub fn capacity_with(route: Route, launch_limit: Mass, extra: Size, leg_count: Size) -> Size? {
  largest_payload(with_extra(route, extra, leg_count), launch_limit)
}
