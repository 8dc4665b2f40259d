// Gardens for the tests.
import random { Rng }
import ./garden { Cover, Garden }
import ./grid { Cell }
import ./stones { Shape, Stone }

// Long strokes cut off gravel and make narrow passages far more often than single cells would.
pub type Change = stroke(Cover, Cell, Cell) | ring(Cover, Cell) | stone(Stone)

pub fn garden_after(changes: [Change]) -> Garden {
  var garden = Garden()
  for change in changes {
    match change {
      :stroke(cover, from, to) => for cell in grid.line_between(from, to) {
        garden.lay(cell, cover)
      }
      :ring(cover, center) => for cell in grid.neighbors(center) { garden.lay(cell, cover) }
      :stone(stone) => if garden.refusal_of(stone) is none { garden.set_stone(stone) }
    }
  }

  garden
}

// Each stone is given by its shape, its column and its row.
pub fn garden_of(stones: [(Shape, Int, Int)]) -> Garden {
  var garden = Garden()
  for (shape, column, row) in stones {
    garden.set_stone(Stone { shape, cell: grid.cell_at(column, row) })
  }

  garden
}

pub fn scattered(edit rng: Rng, count: Int) -> Garden {
  var garden = Garden()
  while garden.stones.size < count {
    stone = Stone { shape: Shape.all[rng.below(5)], cell: rng.below(grid.cell_count) }
    if garden.refusal_of(stone) is none { garden.set_stone(stone) }
  }

  garden
}
