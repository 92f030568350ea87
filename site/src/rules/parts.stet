// The lander's hardware, and the sums of its mass.
import json { Json }
import ./growth { Allowances, Maturity }
import ./units { Grams, Mass, Name }

pub table Subsystem | label: Str {
  structure         | "Structure"
  propulsion        | "Propulsion"
  power             | "Power"
  avionics          | "Avionics"
  guidance          | "Guidance"
  comms             | "Comms"
  thermal           | "Thermal"
  mechanisms        | "Mechanisms"
  other             | "Other"
}

pub type Quantity = Int where 0 <= it <= 9999, "must be from 0 to 9,999"

pub data Part {
  key id: Int,
  name: Name,
  subsystem: Subsystem = :structure,
  quantity: Quantity = 1,
  unit_mass: Mass = 0,
  maturity: Maturity = :estimated,
  // This is the id of the phase after whose burn the part leaves, or none if it stays aboard.
  leaves_after: Int? = none,
}

pub Part is Json

// The mass as it was typed, with no allowance. Only this is ever stored.
pub fn Part.basic(self) -> Grams {
  claim result >= 0

  @quantity * @unit_mass.units
}

pub fn Part.growth(self, allowances: Allowances) -> Grams {
  // It's the percentage of the basic mass, rounded up by less than a gram.
  spec thousandths = @quantity * @unit_mass.units * allowances.percent(@maturity).units
  claim thousandths <= result * 1000 < thousandths + 1000
  claim 0 <= result <= @basic()

  (@basic() * allowances.percent(@maturity).units).ceil_div(1000)
}

pub fn Part.predicted(self, allowances: Allowances) -> Grams {
  // Whatever the two parts are, they come to the typed mass with just one allowance on it.
  spec thousandths = @quantity * @unit_mass.units * (1000 + allowances.percent(@maturity).units)
  claim thousandths <= result * 1000 < thousandths + 1000

  @basic() + @growth(allowances)
}

pub data Totals { basic: Grams, growth: Grams, predicted: Grams }

// A total has no allowance of its own. It only adds up those of its parts.
pub fn totals(parts: [Part], allowances: Allowances) -> Totals {
  claim result.basic == parts.sum(part => part.basic())
  claim result.growth == parts.sum(part => part.growth(allowances))
  claim result.predicted == parts.sum(part => part.predicted(allowances))
  claim result.predicted == result.basic + result.growth
  claim 0 <= result.growth <= result.basic

  var basic = 0, growth = 0
  for part in parts {
    basic += part.basic()
    growth += part.growth(allowances)
  }

  Totals { basic, growth, predicted: basic + growth }
}

// The ways of dividing the parts up for subtotals.
pub type Grouping = subsystem | maturity | release

// What the parts in one subtotal have in common.
pub type Group = subsystem(Subsystem) | maturity(Maturity) | release(Int?)

pub fn Part.group(self, grouping: Grouping) -> Group {
  match grouping {
    :subsystem => :subsystem(@subsystem)
    :maturity => :maturity(@maturity)
    :release => :release(@leaves_after)
  }
}

fn Part.is_in(self, group: Group) -> Bool {
  claim result == Grouping.all.any(grouping => @group(grouping) == group)

  match group {
    :subsystem(subsystem) => @subsystem == subsystem
    :maturity(maturity) => @maturity == maturity
    :release(phase_id) => @leaves_after == phase_id
  }
}

pub fn subtotals(parts: [Part], group: Group, allowances: Allowances) -> Totals {
  totals(parts.filter(part => part.is_in(group)), allowances)
}

pub proof fn subsystem_has_its_own(parts: [Part], subsystem: Subsystem, allowances: Allowances) {
  require subtotals(parts, Group.subsystem(subsystem), allowances) returns _

  claim subtotals(parts, Group.subsystem(subsystem), allowances).predicted
    == parts.filter(part => part.subsystem == subsystem).sum(part => part.predicted(allowances))
}

// However the parts are grouped, no gram is lost or counted twice between the subtotals and the
// whole, as long as each part's group is listed once.
pub proof fn subtotals_add_up(
  parts: [Part],
  grouping: Grouping,
  groups: [Group],
  allowances: Allowances,
) {
  require every part in parts { groups.has(part.group(grouping)) }
  require every group in groups { is_made_by(group, grouping) }
  require groups.all_distinct(group => group)

  // This only rules out a sum that overflows.
  require every each in groups { subtotals(parts, each, allowances) returns _ }

  claim groups.sum(each => subtotals(parts, each, allowances).basic)
    == parts.sum(part => part.basic())
  claim groups.sum(each => subtotals(parts, each, allowances).growth)
    == parts.sum(part => part.growth(allowances))
  claim groups.sum(each => subtotals(parts, each, allowances).predicted)
    == parts.sum(part => part.predicted(allowances))

  sum_splits(parts, groups, part => part.basic(), each => subtotals(parts, each, allowances).basic)
  sum_splits(
    parts,
    groups,
    part => part.growth(allowances),
    each => subtotals(parts, each, allowances).growth,
  )
  sum_splits(
    parts,
    groups,
    part => part.predicted(allowances),
    each => subtotals(parts, each, allowances).predicted,
  )
}

spec fn is_made_by(group: Group, grouping: Grouping) -> Bool {
  match group {
    :subsystem(_) => grouping == :subsystem
    :maturity(_) => grouping == :maturity
    :release(_) => grouping == :release
  }
}

proof fn sum_splits(
  parts: [Part],
  groups: [Group],
  mass: fn(Part) -> Grams,
  subtotal: fn(Group) -> Grams,
) {
  require every part in parts { groups.count(each => part.is_in(each)) == 1 }
  require every each in groups {
    subtotal(each) == parts.filter(part => part.is_in(each)).sum(mass)
  }

  claim groups.sum(subtotal) == parts.sum(mass)

  sum_by_rows_or_columns(
    parts,
    groups,
    (part, each) => if part.is_in(each) { mass(part) } else { 0 },
    mass,
    subtotal,
  )
}
