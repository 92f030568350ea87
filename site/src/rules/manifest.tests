test "a part is aboard up to its own burn, with its allowance, and not after it" {
  var lander = Lander("Test")
  ids = ["Separation", "Braking", "Descent"].map(name => lander.add_phase(Phase { id: 0, name }))
  lander.add_part(Part { id: 0, name: "Frame", unit_mass: 100, maturity: :layout })
  lander.add_part(Part { id: 0, name: "Drop tank", unit_mass: 20, leaves_after: ids[1] })
  lander.add_part(Part { id: 0, name: "Adapter", unit_mass: 4, leaves_after: ids[0] })
  lander.release_payload_after(ids[1])

  route = route_of(lander)
  expect route.dry == 145_000
  expect route.legs.map(leg => leg.hardware) == [145_000, 140_000, 115_000]
  expect route.legs.map(leg => leg.has_payload) == [true, true, false]
  expect parts_aboard(lander, 3).map(part => part.name) == ["Frame"]

  lander.move_phase(ids[1], -1)
  expect route_of(lander).legs.map(leg => leg.hardware) == [145_000, 120_000, 115_000]
}
