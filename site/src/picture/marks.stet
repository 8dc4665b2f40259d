// What's drawn over the garden to help the player, and isn't part of it.
import ../rules/grid { Cell }
import ../rules/raking { Raking }
import ../rules/stones { Stone }
import ./brush { Brush, circle }
import ./rocks

// What a press would do where the cursor is.
pub type Hint = lay(Cell) | set(Stone) | refuse(Stone) | grasp(Stone)

pub fn paint_place(brush: Brush, hint: Hint) {
  match hint {
    :lay(cell) => paint_ring(brush, "#fffdf5", cell, 27.0)
    :set(stone) | :grasp(stone) => paint_ring(brush, "#fffdf5", stone.cell, radius_of(stone))
    :refuse(stone) => paint_ring(brush, "#c2402a", stone.cell, radius_of(stone))
  }
}

pub fn paint_ghost(brush: Brush, hint: Hint) {
  if hint is :set(stone) { brush.faded(0.4, () => rocks.paint(brush, stone)) }
}

// A line of dots shows the next few steps that the gardener has in mind.
pub fn paint_way_ahead(brush: Brush, raking: Raking, progress: F64) {
  if progress <= 0.0 { return }
  for i in 2..30 {
    ahead = ((progress * 2.0).floor() + F64(i)) / 2.0
    if ahead >= F64(raking.steps.size) { return }
    brush.faded(0.55 * (1.0 - (ahead - progress) / 15.0), () => {
      brush.fill_path("#31486f", () => brush.trace_spot(raking.position_at(ahead), 2.4))
    })
  }
}

fn radius_of(stone: Stone) -> F64 { F64(stone.shape.width) / 2.0 + 9.0 }

fn paint_ring(brush: Brush, color: Str, cell: Cell, radius: F64) {
  ring = circle(grid.center_of(cell), radius).map(point => brush.camera.project(point))
  brush.stroke("#2b271d77", 6.0, ring)
  brush.stroke(color, 3.0, ring)
}
