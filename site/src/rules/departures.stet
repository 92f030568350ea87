// What leaves the lander after a phase's burn, and how much that weighs.
import ./lander { Lander }
import ./tanks { tank_labels }
import ./units { Grams }

pub data Departure { name: Text, mass: Grams, is_payload: Bool = false }

// A tank takes its unusable propellant with it. Its hardware is among the parts.
fn tanks_leaving(lander: Lander, phase_id: Int) -> List<Departure> {
  claim result.sum(departure => departure.mass) == unusable_released(lander, phase_id)
  claim result.size <= lander.tanks.size
  claim every departure in result { 0 <= departure.mass <= 1_000_000_000 }

  labels = tank_labels(lander.tanks)
  var found = List<Departure>()
  for at, tank in lander.tanks {
    if tank.leaves_after == some(phase_id) {
      found.push(Departure { name: labels[at], mass: tank.unusable.units })
    }
  }

  found
}

// The tanks come first, then the parts, and then the payload.
pub fn departures_after(lander: Lander, phase_id: Int) -> List<Departure> {
  var found = tanks_leaving(lander, phase_id)
    + lander.parts
      .filter(part => part.leaves_after == some(phase_id))
      .map(part => Departure { name: part.name, mass: part.predicted(lander.terms.allowances) })
  if lander.payload_leaves_after == some(phase_id) {
    found.push(Departure {
      name: "Customer payload",
      mass: lander.terms.payload.units,
      is_payload: true,
    })
  }

  found
}

pub spec fn unusable_released(lander: Lander, phase_id: Int) -> Grams {
  lander.tanks.sum(tank => if tank.leaves_after == some(phase_id) {
    tank.unusable.units
  } else {
    0
  })
}

pub fn mass_released(lander: Lander, phase_id: Int) -> Grams {
  spec leaving = lander.parts.filter(part => part.leaves_after == some(phase_id))
  spec payload = if lander.payload_leaves_after == some(phase_id) {
    lander.terms.payload.units
  } else {
    0
  }

  claim result
    == leaving.sum(part => part.predicted(lander.terms.allowances))
      + payload
      + unusable_released(lander, phase_id)

  found = departures_after(lander, phase_id)

  // No line is over twenty billion kilograms, so the sum can't overflow.
  proof sum_bounds(found, departure => departure.mass, 0, 20_000_000_000_000)
  found.sum(departure => departure.mass)
}
