// The lander's hardware, and the sums of its mass.
import json { Json }
import ./growth { Allowances, Maturity }
import ./units { Grams, Mass, Name }

pub table Subsystem | label: Str {
  structure         | "Structure"
  propulsion        | "Propulsion"
  power             | "Power"
  avionics          | "Avionics"
  guidance          | "Guidance"
  comms             | "Comms"
  thermal           | "Thermal"
  mechanisms        | "Mechanisms"
  other             | "Other"
}

pub type Quantity = Int where 0 <= it <= 9999, "must be from 0 to 9,999"

pub data Part {
  key id: Int,
  name: Name,
  subsystem: Subsystem = :structure,
  quantity: Quantity = 1,
  unit_mass: Mass = 0,
  maturity: Maturity = :estimated,
  // This is the id of the phase after whose burn the part leaves, or none if it stays aboard.
  leaves_after: Int? = none,
}

pub Part is Json

// The mass as it was typed, with no allowance. Only this is ever stored.
pub fn Part.basic(self) -> Grams {
  claim result >= 0

  @quantity * @unit_mass.units
}

pub fn Part.growth(self, allowances: Allowances) -> Grams {
  // It's the percentage of the basic mass, rounded up by less than a gram.
  spec thousandths = @quantity * @unit_mass.units * allowances.percent(@maturity).units
  claim thousandths <= result * 1000 < thousandths + 1000
  claim 0 <= result <= @basic()

  (@basic() * allowances.percent(@maturity).units).ceil_div(1000)
}

pub fn Part.predicted(self, allowances: Allowances) -> Grams {
  // Whatever the two parts are, they come to the typed mass with just one allowance on it.
  spec thousandths = @quantity * @unit_mass.units * (1000 + allowances.percent(@maturity).units)
  claim thousandths <= result * 1000 < thousandths + 1000

  @basic() + @growth(allowances)
}

pub data Totals { basic: Grams, growth: Grams, predicted: Grams }

// A total has no allowance of its own. It only adds up those of its parts.
pub fn totals(parts: [Part], allowances: Allowances) -> Totals {
  claim result.basic == parts.sum(part => part.basic())
  claim result.growth == parts.sum(part => part.growth(allowances))
  claim result.predicted == parts.sum(part => part.predicted(allowances))
  claim result.predicted == result.basic + result.growth
  claim 0 <= result.growth <= result.basic

  var basic = 0, growth = 0
  for part in parts {
    basic += part.basic()
    growth += part.growth(allowances)
  }

  Totals { basic, growth, predicted: basic + growth }
}

pub fn subtotals(parts: [Part], subsystem: Subsystem, allowances: Allowances) -> Totals {
  totals(parts.filter(part => part.subsystem == subsystem), allowances)
}

// No gram is lost or counted twice between the subsystems and the whole.
pub proof fn subtotals_add_up(parts: [Part], allowances: Allowances) {
  // This only rules out a sum that overflows.
  require every each in Subsystem.all { subtotals(parts, each, allowances) returns _ }

  spec whole = totals(parts, allowances)
  claim Subsystem.all.sum(each => subtotals(parts, each, allowances).basic) == whole.basic
  claim Subsystem.all.sum(each => subtotals(parts, each, allowances).growth) == whole.growth
  claim Subsystem.all.sum(each => subtotals(parts, each, allowances).predicted) == whole.predicted

  sum_splits(parts, part => part.basic(), each => subtotals(parts, each, allowances).basic)
  sum_splits(
    parts,
    part => part.growth(allowances),
    each => subtotals(parts, each, allowances).growth,
  )
  sum_splits(
    parts,
    part => part.predicted(allowances),
    each => subtotals(parts, each, allowances).predicted,
  )
}

proof fn sum_splits(parts: [Part], mass: fn(Part) -> Grams, subtotal: fn(Subsystem) -> Grams) {
  require every each in Subsystem.all {
    subtotal(each) == parts.filter(part => part.subsystem == each).sum(mass)
  }

  claim Subsystem.all.sum(subtotal) == parts.sum(mass)

  sum_by_rows_or_columns(
    parts,
    Subsystem.all,
    (part, each) => if part.subsystem == each { mass(part) } else { 0 },
    mass,
    subtotal,
  )
}
