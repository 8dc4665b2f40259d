test "the gardener moves smoothly from the gate and back to it" {
  raking = Raking.of(Garden())
  var last = grid.center_of(grid.gate)
  for quarter in -4..4 * raking.steps.size + 4 {
    position = raking.position_at(F64(quarter) / 4.0)
    expect (position - last).length() < 12.6
    last = position
  }

  expect last == grid.center_of(grid.gate)
  expect raking.raked_after(0) == 0 and raking.raked_after(raking.steps.size) == 399
}
