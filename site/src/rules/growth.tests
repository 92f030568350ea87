test "an allowance can move between its neighbors" {
  expect Allowances {}.changed(:layout, 24.9) == some(Allowances { layout: 24.9 })
  expect Allowances {}.changed(:estimated, 100) == some(Allowances { estimated: 100 })
}

test "an allowance can't reach or pass a neighbor" {
  expect Allowances {}.changed(:layout, 25) is none
  expect Allowances {}.changed(:layout, 8) is none
  expect Allowances {}.changed(:weighed, 50) is none
}
