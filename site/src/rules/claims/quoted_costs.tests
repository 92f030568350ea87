import ../../samples

// Their proofs only cover calls that return, so this shows that they do.
test "the examples' costs come true" {
  lander = each(samples.cargo, samples.round_trip)
  for at in 0..lander.parts.size { expect true_cost_comes_true(lander, at) }
  for release in releases_of(lander.phases) {
    part = Part { id: 0, name: "Ballast", unit_mass: 7.001, leaves_after: release.phase_id }
    expect extra_cost_comes_true(lander, part, release)
  }
}
