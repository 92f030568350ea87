// Landers to start from. Their figures are plausible, but they aren't those of any real vehicle.
import ./rules/growth { Maturity }
import ./rules/lander { Lander, Phase, Terms }
import ./rules/parts { Part, Quantity, Subsystem }
import ./rules/rocket { DeltaV, Isp }
import ./rules/tanks { Tank, main_tank }
import ./rules/units { Mass, Name }

pub const empty: Lander = Lander("New lander")
pub const cargo: Lander = cargo_lander()
pub const round_trip: Lander = return_lander()

pub fn is_untouched(lander: Lander) -> Bool {
  [empty, cargo, round_trip].any(sample => lander.equals_but_for_ids(sample))
}

fn phase(take name: Name, delta_v: DeltaV, isp: Isp) -> Phase {
  Phase { id: 0, name, delta_v, isp }
}

fn part(
  take name: Name,
  subsystem: Subsystem,
  quantity: Quantity,
  unit_mass: Mass,
  maturity: Maturity,
  until: Int? = none,
) -> Part {
  Part { id: 0, name, subsystem, quantity, unit_mass, maturity, leaves_after: until }
}

fn cargo_lander() -> Lander {
  terms = Terms { launch_limit: 1500, payload: 110, reserve: 2 }
  var lander = Lander("Kittiwake cargo lander", terms: terms)
  lander.replace_tanks([main_tank(900, unusable: 14)])
  separation = lander.add_phase(phase("Separation", 0, 318))
  cruise = lander.add_phase(phase("Course trims", 60, 290))
  capture = lander.add_phase(phase("Orbit capture", 860, 318))
  lander.add_phase(phase("Deorbit", 25, 318))
  braking = lander.add_phase(phase("Braking", 1690, 318))
  touchdown = lander.add_phase(phase("Touchdown", 230, 300))
  lander.release_payload_after(touchdown)

  for each in [
    part("Primary structure", :structure, 1, 78, :detailed),
    part("Landing leg", :structure, 4, 9.6, :layout),
    part("Launch adapter", :structure, 1, 32, :existing, until: separation),
    part("Main engine", :propulsion, 1, 24.35, :weighed),
    part("Propellant tank", :propulsion, 4, 15.2, :detailed),
    part("Helium and feed lines", :propulsion, 1, 36, :layout),
    part("Attitude thruster", :propulsion, 12, 0.655, :existing),
    part("Battery", :power, 2, 11.4, :existing),
    part("Cruise solar wing", :power, 2, 9, :layout, until: cruise),
    part("Flight computer", :avionics, 2, 4.215, :weighed),
    part("Harness", :avionics, 1, 21, :estimated),
    part("Landing lidar", :guidance, 1, 12.5, :layout),
    part("Radio and antennas", :comms, 1, 7.8, :existing),
    part("Blankets and heaters", :thermal, 1, 16, :estimated),
    part("Relay satellite", :other, 1, 48, :layout, until: capture),
    part("Drop camera", :other, 1, 2.4, :estimated, until: braking),
  ] {
    lander.add_part(each)
  }

  lander
}

// Most of this one stays on the Moon, and its payload goes all the way out and back.
fn return_lander() -> Lander {
  terms = Terms { launch_limit: 2750, payload: 20, reserve: 2 }
  var lander = Lander("Tern round trip", terms: terms)
  separation = lander.add_phase(phase("Separation", 0, 320))
  lander.add_phase(phase("Orbit capture", 920, 320))
  landing = lander.add_phase(phase("Landing", 1950, 320))
  lander.add_phase(phase("Ascent", 1870, 310))
  home = lander.add_phase(phase("Return", 900, 310))

  upper = lander.add_tank(Tank {
    id: 0,
    name: "Ascent stage",
    size: 310,
    unusable: 4,
    leaves_after: home,
  })

  for at in 3..5 {
    lander.replace_phase(Phase { ..lander.phases[at], tank_id: upper })
  }

  lower = Tank { ..main_tank(1700, unusable: 20), name: "Descent stage", leaves_after: landing }
  lander.replace_tanks([lower])

  for each in [
    part("Launch adapter", :structure, 1, 55, :existing, until: separation),
    part("Descent stage frame", :structure, 1, 150, :layout, until: landing),
    part("Landing leg", :structure, 4, 16, :layout, until: landing),
    part("Descent engine", :propulsion, 1, 58, :existing, until: landing),
    part("Descent tank", :propulsion, 4, 34, :detailed, until: landing),
    part("Surface battery", :power, 2, 17.5, :existing, until: landing),
    part("Robot arm", :mechanisms, 1, 28, :estimated, until: landing),
    part("Ascent stage frame", :structure, 1, 32, :estimated, until: home),
    part("Ascent engine and tanks", :propulsion, 1, 52, :layout, until: home),
    part("Flight avionics", :avionics, 1, 19, :detailed, until: home),
    part("Entry capsule", :thermal, 1, 41.2, :weighed),
  ] {
    lander.add_part(each)
  }

  lander
}
