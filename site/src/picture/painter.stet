// Puts the whole picture together, and keeps the parts that seldom change on layers of their own.
import browser
import ../rules/garden { Garden }
import ./brush { Brush, floor }
import ./camera { Camera }
import ./gravel
import ./pattern { Pattern }
import ./planting
import ./rocks
import ./scenery

pub fn paint(canvas: HTMLCanvasElement, garden: Garden) {
  brush = Brush(canvas, Camera.overhead)
  scenery.paint_behind(brush)
  brush.within(
    () => brush.trace_ground(floor()),
    () => {
      gravel.paint_raked(brush, Pattern.of(garden).lines())
      gravel.paint_grain(brush)
      planting.paint(brush, garden)
    },
  )

  scenery.paint_in_front(brush)
  for stone in garden.stones.sorted_by(stone => stone.cell) { rocks.paint(brush, stone) }
}
