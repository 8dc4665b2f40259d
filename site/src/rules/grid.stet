// The courtyard's floor is a honeycomb of cells. Its rows are straight, which suits furrows, and
// the cells around anything form a closed loop, which suits rings.
//
// Lengths are in centimeters. x runs from the left wall to the right one, and y runs from the back
// wall to the veranda.
import vectors { Vec2, vec2 }

pub const columns = 25
pub const rows = 16
pub const cell_count = columns * rows

pub const cell_width = 50.0
pub const row_depth = 43.0

// Odd rows are shifted right by half a cell.
pub const width = (F64(columns) + 0.5) * cell_width
pub const depth = F64(rows) * row_depth

// Cells are numbered row by row, from the back left corner.
pub type Cell = Int where 0 <= it < cell_count
pub type Point = Vec2<F64>

// The threshold of the gate in the back wall.
pub const gate: Cell = 19

pub fn row_of(cell: Cell) -> Int { cell / columns }
pub fn column_of(cell: Cell) -> Int { cell % columns }

// A place beyond the walls gives the nearest cell inside them.
pub fn cell_at(column: Int, row: Int) -> Cell {
  row.clamp(0, rows - 1) * columns + column.clamp(0, columns - 1)
}

// How far a cell is from the left wall, in half cells.
fn across(cell: Cell) -> Int { 2 * column_of(cell) + row_of(cell) % 2 }

// The fewest steps from one cell to another, if nothing is in the way.
pub fn steps_between(a: Cell, b: Cell) -> Int {
  rows_apart = (row_of(a) - row_of(b)).abs()
  max(rows_apart, (rows_apart + (across(a) - across(b)).abs()) / 2)
}

pub fn touches(a: Cell, b: Cell) -> Bool {
  rows_apart = (row_of(a) - row_of(b)).abs()
  halves_apart = (across(a) - across(b)).abs()
  (rows_apart == 0 and halves_apart == 2) or (rows_apart == 1 and halves_apart == 1)
}

pub fn neighbors(cell: Cell) -> List<Cell> {
  claim every other: Cell { result.has(other) == touches(cell, other) }

  var found = List<Cell>()
  for offset in [-1, 1, -columns, columns, -columns - 1, -columns + 1, columns - 1, columns + 1] {
    other = Cell.of(cell + offset) else continue
    if touches(cell, other) { found.push(other) }
  }

  found
}

pub fn cells_where(is_wanted: pure fn(Cell) -> Bool) -> Set<Cell> {
  claim every cell: Cell { result.has(cell) == is_wanted(cell) }

  var found = Set<Cell>()
  for cell in 0..cell_count {
    // The prover can find this for some callers' tests, but not for every one.
    invariant every other: Cell { found.has(other) == (other < cell and is_wanted(other)) }

    if is_wanted(cell) { found.add(cell) }
  }

  found
}

pub fn center_of(cell: Cell) -> Point {
  vec2(F64(across(cell) + 1) * cell_width / 2.0, (F64(row_of(cell)) + 0.5) * row_depth)
}

pub fn is_inside(point: Point) -> Bool { 0.0 <= point.x <= width and 0.0 <= point.y <= depth }

// A point beyond the walls gives the nearest cell inside them.
pub fn cell_under(point: Point) -> Cell {
  row = (point.y / row_depth).floor().to_int_clamped(0, rows - 1)
  column = (point.x / cell_width - F64(row % 2) / 2.0).floor().to_int_clamped(0, columns - 1)
  cell_at(column, row)
}

// The cells on a straight line, each touching the one before. It leaves out `from`.
pub fn line_between(from: Cell, to: Cell) -> List<Cell> {
  steps = steps_between(from, to)

  // The nudge keeps the line off the exact border between two cells.
  start = center_of(from) + vec2(0.01, 0.0)
  List.filled_by(steps, i => cell_under(start.mix(center_of(to), F64(i + 1) / F64(steps))))
}
