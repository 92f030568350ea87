// Follows the lander's mass from launch to the end of the mission.
import ./flight { Flight }
import ./lander { Lander }
import ./manifest { parts_aboard }
import ./parts { totals }
import ./units { Grams }

pub data Aboard { hardware: Grams, payload: Grams, propellant: Grams }

pub fn Aboard.total(self) -> Grams { @hardware + @payload + @propellant }

// What's aboard as each phase begins, and then once the last is over.
pub fn timeline_of(lander: Lander, flown: Flight) -> List<Aboard> {
  var timeline = flown.burns.map(burn => Aboard {
    hardware: burn.hardware,
    payload: burn.payload,
    propellant: burn.left + burn.burned,
  })

  timeline.push(Aboard {
    hardware: totals(parts_aboard(lander, lander.phases.size), lander.terms.allowances).predicted,
    payload: if lander.payload_leaves_after is none { lander.terms.payload.units } else { 0 },
    propellant: lander.terms.residual.units,
  })

  timeline
}

pub fn Aboard.burned_until(self, next: Aboard) -> Grams { @propellant - next.propellant }

pub fn Aboard.released_until(self, next: Aboard) -> Grams {
  @hardware + @payload - next.hardware - next.payload
}
