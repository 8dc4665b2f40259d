// Stones, moss and slabs that touch make one island.
import ./garden { Garden }
import ./grid { Cell, gate }
import ./pieces { are_apart, is_one_piece, pieces_of }

// The gate's threshold isn't part of any island.
pub fn islands_of(garden: Garden) -> List<List<Cell>> {
  // The islands hold just the cells that have a stone, moss or a slab.
  claim every cell: Cell {
    is_land(garden, cell) == any island in result { island.has(cell) }
  }

  // Each is in one piece, and no two meet, so there can be neither more of them nor fewer.
  claim every island in result { is_one_piece(island) }
  claim are_apart(result)
  claim terminates

  pieces_of(grid.cells_where(cell => cell != gate and not garden.shows(cell, :gravel)))
}

spec fn is_land(garden: Garden, cell: Cell) -> Bool {
  cell != gate
    and (garden.covers[cell] != :gravel or any stone in garden.stones { stone.covers(cell) })
}
