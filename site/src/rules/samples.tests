// Gardens for the tests.
import random { Rng }
import ./garden { Cover, Garden }
import ./grid { Cell }
import ./requests { Request }
import ./sight { Seat }
import ./stones { Shape, Stone }

// These are spelled as they're saved. The one stone is a tall one, in column 12 of row 11.
pub const empty = "g19-s1-g380"
pub const one_stone = "{empty}-T287"
pub const shared = "{empty}-M364-L43"

// Long strokes cut off gravel and make narrow passages far more often than single cells would.
pub type Change = stroke(Cover, Cell, Cell) | ring(Cover, Cell) | stone(Stone)

pub fn garden_after(changes: [Change]) -> Garden {
  var garden = Garden()
  for change in changes {
    match change {
      :stroke(cover, from, to) => for cell in grid.line_between(from, to) {
        garden.lay(cell, cover)
      }
      :ring(cover, center) => for cell in grid.neighbors(center) { garden.lay(cell, cover) }
      :stone(stone) => if garden.refusal_of(stone) is none { garden.set_stone(stone) }
    }
  }

  garden
}

// Each stone is given by its shape, its column and its row.
pub fn garden_of(stones: [(Shape, Int, Int)]) -> Garden {
  var garden = Garden()
  for (shape, column, row) in stones {
    garden.set_stone(Stone { shape, cell: grid.cell_at(column, row) })
  }

  garden
}

pub fn scattered(edit rng: Rng, count: Int) -> Garden {
  var garden = Garden()
  while garden.stones.size < count {
    stone = Stone { shape: Shape.all[rng.below(5)], cell: rng.below(grid.cell_count) }
    if garden.refusal_of(stone) is none { garden.set_stone(stone) }
  }

  garden
}

// The stones are all within six degrees of one line from a seat.
pub fn lined_up(edit rng: Rng, seat: Seat, count: Int) -> Garden {
  line = seat.bearing_of(grid.center_of(rng.below(grid.cell_count / 2)))
  var garden = Garden()
  while garden.stones.size < count {
    stone = Stone { shape: Shape.all[rng.below(5)], cell: rng.below(grid.cell_count) }
    is_in_line = (seat.bearing_of(grid.center_of(stone.cell)) - line).abs() < 0.1
    if is_in_line and garden.refusal_of(stone) is none { garden.set_stone(stone) }
  }

  garden
}

// A way to meet each request. A random search found most of them.
pub fn solution_of(request: Request) -> List<(Shape, Int, Int)> {
  match request {
    :seven_stones => [
      (:mountain, 21, 10), (:low, 21, 1), (:leaning, 20, 13), (:leaning, 6, 4), (:tall, 10, 13),
      (:leaning, 16, 0), (:tall, 7, 0),
    ]
    :open_hand => [(:low, 10, 8), (:low, 11, 8), (:low, 12, 8), (:low, 13, 8), (:low, 14, 8)]
    :secret => [(:tall, 15, 1), (:low, 5, 1), (:mountain, 6, 4), (:tall, 16, 15)]
    :leaving => [(:low, 13, 4), (:tall, 14, 7), (:flat, 11, 1), (:tall, 13, 6), (:flat, 6, 8)]
    :mother => [(:mountain, 14, 14), (:low, 18, 1), (:low, 16, 6), (:low, 15, 10)]
    :ryoanji => [
      (:low, 22, 11), (:tall, 18, 8), (:flat, 23, 13), (:leaning, 22, 0), (:tall, 22, 10),
      (:low, 17, 8), (:mountain, 15, 9), (:tall, 18, 11), (:low, 19, 11), (:low, 16, 11),
      (:flat, 15, 6), (:tall, 19, 10), (:low, 9, 13), (:tall, 13, 7), (:mountain, 19, 7),
    ]
  }
}
