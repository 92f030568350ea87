test "the ratio follows the rocket equation" {
  // e^(1800 / (310 × 9.80665)) is 1.80776863236.
  expect mass_ratio(1800, 310, 0) == 1_807_768_633
}

test "a reserve adds to the speed change" {
  expect mass_ratio(1000, 300, 2.5) == mass_ratio(1025, 300, 0)
}

test "a coast burns nothing" { expect burn(5_000_000, mass_ratio(0, 300, 25)) == 0 }

test "the hardest burn that can be typed still has a ratio" {
  expect mass_ratio(8000, 50, 25) / billion / 1_000_000 == 719
}

test "propellant is rounded up to a gram" {
  expect burn(1000, 1_500_000_000) == 500
  expect burn(1001, 1_500_000_000) == 501
}

// A ratio that's rounded up to a billionth gives up to 0.0001 m/s too much, at the highest Isp.
test "any burn that can be typed has a ratio that gives its speed change" (
  delta_v: DeltaV,
  isp: Isp,
  reserve: Reserve,
) {
  wanted = F64(delta_v.units) / 10.0 * (1.0 + F64(reserve.units) / 1000.0)
  gained = F64(isp.units) * 0.980665 * (F64(mass_ratio(delta_v, isp, reserve)) / 1e9).ln()
  expect -1e-9 <= gained - wanted <= 1e-4
}
