// The garden that a new player finds.
import ./garden { Garden }
import ./grid { cell_at }
import ./stones { Shape, Stone }

// Each place is a column and a row.
const placed = [
  (Shape.mountain, 5, 5),
  (Shape.leaning, 7, 4),
  (Shape.low, 7, 7),
  (Shape.tall, 13, 11),
  (Shape.low, 14, 12),
  (Shape.flat, 20, 8),
  (Shape.low, 14, 3),
]

const moss = [
  (3, 5), (3, 6), (4, 6), (4, 7), (5, 7), (6, 7), (7, 6), (7, 5), (8, 6), (8, 5), (8, 4), (6, 3),
  (7, 3), (13, 12), (14, 11), (12, 11), (21, 9), (20, 10), (21, 10), (22, 8),
]

const slabs = [(19, 1), (20, 2), (21, 2), (21, 3)]

pub fn garden() -> Garden {
  var garden = Garden()
  for (column, row) in moss { garden.lay(cell_at(column, row), :moss) }
  for (column, row) in slabs { garden.lay(cell_at(column, row), :slab) }
  for (shape, column, row) in placed {
    garden.set_stone(Stone { shape, cell: cell_at(column, row) }) catch _ {
      panic("the stones fit")
    }
  }

  garden
}
