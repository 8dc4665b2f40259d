test "cells touch when their centers are one cell apart" {
  for a in 0..cell_count {
    for b in 0..cell_count {
      is_close = (center_of(a) - center_of(b)).length().is_near(cell_width, 1.0)
      expect touches(a, b) == is_close
      expect (steps_between(a, b) == 1) == is_close
    }
  }
}

test "a cell has six neighbors, or fewer by a wall" {
  expect neighbors(cell_at(3, 1)).sorted() == [3, 4, 27, 29, 53, 54]
  expect neighbors(0).sorted() == [1, 25]
  expect neighbors(cell_at(24, 1)).sorted() == [24, 48, 74]
}

test "a cell is under its own center" (cell: Cell) {
  expect cell_under(center_of(cell)) == cell and is_inside(center_of(cell))
}

test "a point beyond the walls gives the nearest cell" {
  expect cell_under(vec2(-500.0, -500.0)) == 0
  expect cell_under(vec2(9000.0, 9000.0)) == cell_count - 1
}

test "a line has no gaps" (from: Cell) {
  for to in 0..cell_count {
    var here = from
    for cell in line_between(from, to) {
      expect touches(here, cell)
      here = cell
    }

    expect here == to
  }
}
