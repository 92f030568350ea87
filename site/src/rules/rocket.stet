// The rocket equation. The exponential is the only floating point in the rules, and its answer is
// turned into a whole number at once, so that everything after it is exact.
import ./units { Grams, Tenths }

const standard_gravity = 9.80665
pub const billion = 1_000_000_000

// These three limits together keep a mass ratio under a billion, so that it fits in a Ratio. The
// whole trip from low Earth orbit to the Moon's surface takes about 6,000 m/s.
pub type DeltaV = Tenths where 0 <= it <= 8000, "must be from 0 to 8,000 m/s"
pub type Isp = Tenths where 50 <= it <= 10_000, "must be from 50 to 10,000 s"
pub type Reserve = Tenths where 0 <= it <= 25, "must be from 0 to 25%"

// The mass before a burn over the mass after it, in billionths.
pub type Ratio = Int where billion <= it <= billion * billion

// The reserve is added to the speed change, and the ratio is rounded up.
pub fn mass_ratio(delta_v: DeltaV, isp: Isp, reserve: Reserve) -> Ratio {
  claim if delta_v == 0 { result == billion }

  // A coast may name a tank that has left, so it has to burn exactly nothing.
  if delta_v == 0 { return billion }

  speed_change = F64(delta_v.units * (1000 + reserve.units)) / 10_000.0
  exhaust_speed = F64(isp.units) / 10.0 * standard_gravity
  billionths = ((speed_change / exhaust_speed).exp() * F64(billion)).ceil()
  billionths.to_int() else panic("a ratio is under a billion")
}

pub spec fn exact_burn(mass_after: Grams, ratio: Ratio) -> Grams {
  (mass_after * (ratio - billion) + billion - 1) / billion
}

// The propellant for a burn that ends at this mass.
pub fn burn(mass_after: Grams, ratio: Ratio) -> i128 {
  require mass_after >= 0

  claim result == exact_burn(mass_after, ratio) and result >= 0

  // It's enough to reach the ratio, and a gram less wouldn't be.
  claim (mass_after + result) * billion >= mass_after * ratio
  claim (mass_after + result - 1) * billion < mass_after * ratio

  (i128(mass_after) * i128(ratio - billion) + billion - 1) / billion
}

pub proof fn heavier_burns_more(light: Grams, heavy: Grams, ratio: Ratio) {
  require 0 <= light <= heavy

  claim 0 <= exact_burn(light, ratio) <= exact_burn(heavy, ratio)
}
