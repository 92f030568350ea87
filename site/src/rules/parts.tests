const legs = Part { id: 1, name: "Leg", quantity: 4, unit_mass: 10.5, maturity: :layout }
const bolts = Part { id: 2, name: "Bolt", quantity: 101, unit_mass: 0.007, maturity: :existing }
const cell = Part { id: 3, name: "Cell", subsystem: :power, unit_mass: 0.1, maturity: :weighed }

test "the allowance is a share of the whole line" {
  expect legs.basic() == 42_000
  expect legs.growth(Allowances {}) == 6_300
  expect legs.predicted(Allowances {}) == 48_300
}

test "a line's allowance is rounded up once, and not for each unit" {
  // 3% of 707 g is 21.21 g.
  expect bolts.growth(Allowances {}) == 22
}

test "a subtotal has just its own subsystem's parts" {
  all = [legs, cell, bolts]
  expect subtotals(all, :subsystem(:structure), Allowances {}).predicted == 49_029
  expect subtotals(all, :subsystem(:power), Allowances {}).predicted == 100
  expect subtotals(all, :subsystem(:thermal), Allowances {}).predicted == 0
  expect totals(all, Allowances {}) == Totals { basic: 42_807, growth: 6_322, predicted: 49_129 }
}
