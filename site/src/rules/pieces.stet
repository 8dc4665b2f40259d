// Splitting some cells into the pieces that are joined as neighbors.
import ./flood
import ./grid { Cell, touches }

pub fn pieces_of(cells: Set<Cell>) -> List<List<Cell>> {
  claim every cell: Cell {
    cells.has(cell) == any piece in result { piece.has(cell) }
  }

  claim are_apart(result) and every piece in result { is_one_piece(piece) }
  claim terminates

  var pieces = List<List<Cell>>()
  var left = copy cells
  while left.keys().first() is some(start) {
    invariant every cell: Cell {
      cells.has(cell) == (left.has(cell) or any piece in pieces { piece.has(cell) })
    }

    invariant are_apart(pieces) and every piece in pieces { is_one_piece(piece) }
    invariant every piece in pieces {
      every a in piece {
        every b in left { a != b and not touches(a, b) }
      }
    }

    decreases left.size

    piece = flood.spread(left, start)
    pieces.push(piece.cells())
    left = piece.unreached
  }

  pieces
}

// Whether each cell but the first touches an earlier one.
pub spec fn is_one_piece(cells: [Cell]) -> Bool {
  cells.size > 0 and every i in 1..cells.size {
    any j in 0..i { touches(cells[i], cells[j]) }
  }
}

pub spec fn are_apart(pieces: [List<Cell>]) -> Bool {
  every later in 0..pieces.size {
    every earlier in 0..later {
      every a in pieces[earlier] {
        every b in pieces[later] { a != b and not touches(a, b) }
      }
    }
  }
}
