import ./grid { cell_at }

test "a flood stops at a barrier, and gets through a gap in one" {
  barred = grid.cells_where(cell => grid.row_of(cell) != 2)
  expect spread(barred, 0).cells().sorted() == List.filled_by(50, i => grid.cell_at(i % 25, i / 25))
  gapped = grid.cells_where(cell => grid.row_of(cell) != 2 or cell == cell_at(24, 2))
  expect spread(gapped, 0).order.size == 400 - 24
}

test "the nearest cells are reached first" {
  start = cell_at(9, 7)
  steps =
    spread(grid.cells_where(_ => true), start).cells().map(it => grid.steps_between(start, it))
  expect steps == steps.sorted()
}
