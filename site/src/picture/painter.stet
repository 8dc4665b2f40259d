// Puts the whole picture together, and keeps the parts that seldom change on layers of their own.
import browser
import ../rules/garden { Garden }
import ./brush { Brush, floor }
import ./camera { Camera }
import ./rocks
import ./scenery

pub fn paint(canvas: HTMLCanvasElement, garden: Garden) {
  brush = Brush(canvas, Camera.overhead)
  scenery.paint_behind(brush)
  brush.fill_ground("#d9d3c3", floor())
  scenery.paint_in_front(brush)
  for stone in garden.stones { rocks.paint_shadow(brush, stone) }
  for stone in garden.stones.sorted_by(stone => stone.cell) { rocks.paint(brush, stone) }
}
