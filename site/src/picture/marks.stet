// What's drawn over the garden to help the player, and isn't part of it.
import ../rules/grid { Cell }
import ../rules/stones { Stone }
import ./brush { Brush, circle }
import ./rocks

// What a press would do where the cursor is.
pub type Hint = lay(Cell) | set(Stone) | refuse(Stone) | grasp(Stone)

pub fn paint_place(brush: Brush, hint: Hint) {
  match hint {
    :lay(cell) => paint_ring(brush, "#fffdf5", cell, 27.0)
    :set(stone) | :grasp(stone) => paint_ring(brush, "#fffdf5", stone.cell, radius_of(stone))
    :refuse(stone) => paint_ring(brush, "#c2402a", stone.cell, radius_of(stone))
  }
}

pub fn paint_ghost(brush: Brush, hint: Hint) {
  if hint is :set(stone) { brush.faded(0.4, () => rocks.paint(brush, stone)) }
}

fn radius_of(stone: Stone) -> F64 { F64(stone.shape.width) / 2.0 + 9.0 }

fn paint_ring(brush: Brush, color: Str, cell: Cell, radius: F64) {
  ring = circle(grid.center_of(cell), radius).map(point => brush.camera.project(point))
  brush.stroke("#2b271d77", 6.0, ring)
  brush.stroke(color, 3.0, ring)
}
