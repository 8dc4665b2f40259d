import ./grid { cell_at }
import ./stones { Shape }

fn stone(shape: Shape, column: Int, row: Int) -> Stone {
  Stone { shape, cell: cell_at(column, row) }
}

test "a wide stone covers seven cells, and leaves them as they were when it's lifted" {
  var garden = Garden()
  garden.lay(cell_at(6, 5), :moss)
  before = copy garden
  garden.set_stone(stone(:mountain, 5, 5))
  expect grid.cells_where(cell => not garden.is_walkable(cell)).size == 7
  garden.lay(cell_at(4, 5), :slab)
  expect garden.lift_stone(cell_at(6, 5)) == stone(:mountain, 5, 5)
  expect garden == before
}

test "a stone is refused where there's no room for it" {
  var garden = Garden()
  garden.set_stone(stone(:flat, 5, 5))
  expect garden.set_stone(stone(:low, 6, 5)) fails Refusal.crowded
  expect garden.set_stone(stone(:flat, 7, 5)) fails Refusal.crowded
  expect garden.set_stone(stone(:flat, 0, 9)) fails Refusal.against_wall
  expect garden.set_stone(stone(:flat, 9, 15)) fails Refusal.against_wall
  expect garden.set_stone(stone(:low, 19, 0)) fails Refusal.blocks_gate
  expect garden.set_stone(stone(:flat, 19, 1)) fails Refusal.blocks_gate
  garden.set_stone(stone(:low, 7, 5))
  expect garden.stones.size == 2
}

// The claims take these two functions on trust, so this measures them on every cell.
test "a wide stone covers the cells round its own, and is clear of the walls if there are six" {
  for shape in Shape.all {
    reach = if shape is :flat | :mountain { 60.0 } else { 10.0 }
    for cell in 0..cell_count {
      placed = Stone { shape, cell }
      under = grid.cells_where(it => (grid.center_of(it) - grid.center_of(cell)).length() < reach)
      expect grid.cells_where(it => placed.covers(it)) == under
      expect placed.is_clear_of_walls() == (under.size is 1 | 7)
    }
  }
}

test "a wide stone can't be dragged against a wall, or over the threshold" {
  var garden = Garden()
  garden.set_stone(stone(:flat, 5, 5))
  for (column, row) in [(0, 5), (24, 5), (5, 0), (5, 15), (19, 1)] {
    garden.move_stone(0, cell_at(column, row))
    expect garden.stones == [stone(:flat, 5, 5)]
  }

  garden.move_stone(0, cell_at(1, 14))
  expect garden.stones == [stone(:flat, 1, 14)]
}

test "in a full garden a stone can still be moved" {
  var garden = Garden()
  for column in 0..15 { garden.set_stone(stone(:low, column, 3)) }
  garden.move_stone(7, cell_at(3, 9))
  expect garden.stones[7] == stone(:low, 3, 9)
}

test "the sixteenth stone is refused" {
  var garden = Garden()
  for column in 0..15 { garden.set_stone(stone(:low, column, 3)) }
  expect garden.set_stone(stone(:low, 3, 9)) fails Refusal.too_many
}

test "nothing can be laid on the threshold" (cover: Cover) {
  var garden = Garden()
  garden.lay(gate, cover)
  expect garden == Garden()
}

test "an outline fills its shape's width and height, and never overhangs" (shape: Shape) {
  outline = shape.outline()
  expect outline.first() == (0, 0) and outline.last() == (100, 0)
  expect outline.map(corner => corner.1).max() == 100
  for i in 1..outline.size { expect outline[i - 1].0 < outline[i].0 }
}
