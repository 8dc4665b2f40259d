// The five shapes of stone, and the room that each takes up.
import ./grid { Cell }

// A wide stone covers its own cell and the six around it.
pub table Shape | title: Str | height: Int | width: Int | is_wide: Bool {
  low           | "Low"      | 36          | 54         | false
  leaning       | "Leaning"  | 76          | 68         | false
  tall          | "Tall"     | 136         | 70         | false
  flat          | "Flat"     | 48          | 124        | true
  mountain      | "Mountain" | 104         | 136        | true
}

// A shape's outline from its left foot to its right foot. Each corner is given as percentages of
// the width and the height. The drawings and the lines of sight both use it.
pub fn Shape.outline(self) -> List<(Int, Int)> {
  match self {
    :low => [(0, 0), (5, 48), (22, 86), (48, 100), (76, 88), (94, 50), (100, 0)]
    :leaning => [(0, 0), (6, 34), (27, 70), (58, 96), (76, 100), (92, 78), (97, 36), (100, 0)]
    :tall => [(0, 0), (4, 38), (13, 76), (31, 96), (48, 100), (73, 89), (87, 60), (100, 0)]
    :flat => [(0, 0), (3, 52), (13, 88), (38, 100), (72, 94), (90, 76), (97, 40), (100, 0)]
    :mountain => [(0, 0), (7, 42), (21, 80), (39, 100), (56, 93), (68, 72), (88, 54), (100, 0)]
  }
}

pub data Stone { shape: Shape, cell: Cell }

pub fn Stone.covers(self, cell: Cell) -> Bool {
  cell == @cell or (@shape.is_wide and grid.touches(@cell, cell))
}

pub fn Stone.footprint(self) -> List<Cell> {
  claim every cell: Cell { result.has(cell) == @covers(cell) }

  var cells = if @shape.is_wide { grid.neighbors(@cell) } else { List<Cell>() }
  cells.push(@cell)
  cells
}

pub fn Stone.overlaps(self, other: Stone) -> Bool {
  claim result == any cell: Cell { @covers(cell) and other.covers(cell) }

  @footprint().any(cell => other.covers(cell))
}

pub fn Stone.is_clear_of_walls(self) -> Bool {
  not @shape.is_wide
    or (0 < grid.row_of(@cell) < grid.rows - 1 and 0 < grid.column_of(@cell) < grid.columns - 1)
}
