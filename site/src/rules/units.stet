// What people type is an exact decimal. A mass has three places, so its `units` are whole grams,
// and the rules do all their sums in those.

pub type Grams = Int

pub type Kg = Decimal(3)
pub type Tenths = Decimal(1)

pub type Mass = Kg where 0 <= it <= 1_000_000, "must be from 0 to 1,000,000 kg"
pub type Percent = Tenths where 0 <= it <= 100, "must be from 0 to 100%"
pub type Name = Text where not it.is_blank(), "can't be blank"

pub const kilogram: Grams = 1000
