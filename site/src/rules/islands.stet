// Stones, moss and slabs that touch make one island.
import ./flood
import ./garden { Garden }
import ./grid { Cell, gate, touches }

// The gate's threshold isn't part of any island.
pub fn islands_of(garden: Garden) -> List<List<Cell>> {
  // The islands hold just the cells that have a stone, moss or a slab.
  claim every cell: Cell {
    is_land(garden, cell) == any island in result { island.has(cell) }
  }

  // Each is in one piece, and no two meet, so there can be neither more of them nor fewer.
  claim every island in result { is_one_piece(island) }
  claim are_apart(result)
  claim terminates

  var islands = List<List<Cell>>()
  var left = grid.cells_where(cell => cell != gate and not garden.shows(cell, :gravel))
  while left.keys().first() is some(start) {
    invariant every cell: Cell {
      is_land(garden, cell) == (left.has(cell) or any island in islands { island.has(cell) })
    }

    invariant are_apart(islands) and every island in islands { is_one_piece(island) }
    invariant every island in islands {
      every a in island {
        every b in left { a != b and not touches(a, b) }
      }
    }

    decreases left.size

    island = flood.spread(left, start)
    islands.push(island.cells())
    left = island.unreached
  }

  islands
}

spec fn is_land(garden: Garden, cell: Cell) -> Bool {
  cell != gate
    and (garden.covers[cell] != :gravel or any stone in garden.stones { stone.covers(cell) })
}

// Whether each cell but the first touches an earlier one.
spec fn is_one_piece(cells: [Cell]) -> Bool {
  cells.size > 0 and every i in 1..cells.size {
    any j in 0..i { touches(cells[i], cells[j]) }
  }
}

spec fn are_apart(islands: [List<Cell>]) -> Bool {
  every later in 0..islands.size {
    every earlier in 0..later {
      every a in islands[earlier] {
        every b in islands[later] { a != b and not touches(a, b) }
      }
    }
  }
}
