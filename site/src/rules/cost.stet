// What extra hardware really costs. Each answer comes from flying the mission again with it aboard.
import ./capacity { Limits, largest_payload }
import ./flight { Route, fly }
import ./units { Grams }

// `burned` is the extra propellant for each leg, and `launch_mass` is all of that and the hardware.
pub data Cost { burned: List<Grams>, launch_mass: Grams }

// The route with more or less of the hardware that's aboard for the first `leg_count` legs.
fn with_extra(take route: Route, extra: Grams, leg_count: Size) -> Route {
  route.dry += extra
  for at in 0..leg_count { route.legs[at].hardware += extra }

  route
}

// Returns none if the propellant is off the scale.
pub fn cost_of(route: Route, payload: Size, extra: Size, leg_count: Size) -> Cost? {
  before = try fly(route, payload)
  after = try fly(with_extra(route, extra, leg_count), payload)
  Cost {
    burned: List.filled_by(route.legs.size, at => after.burns[at].burned - before.burns[at].burned),
    launch_mass: after.launch_mass - before.launch_mass,
  }
}

// How much lighter the launch would be without some hardware that the route already has.
pub fn saved_without(route: Route, payload: Size, hardware: Size, leg_count: Size) -> Grams? {
  before = try fly(route, payload)
  after = try fly(with_extra(route, -hardware, leg_count), payload)
  before.launch_mass - after.launch_mass
}

// Returns none if the lander wouldn't then fit even with no payload.
pub fn capacity_with(route: Route, limits: Limits, extra: Size, leg_count: Size) -> Size? {
  largest_payload(with_extra(route, extra, leg_count), limits)
}
