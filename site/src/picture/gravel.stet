// Drawing the gravel, both before and after it's raked.
import browser
import random
import vectors { vec2 }
import ../rules/grid { Point }
import ./brush { Brush, floor, rectangle }
import ./camera { frame_height, frame_width }

// Gravel that's waiting for the rake, with the pattern sketched in it.
pub fn paint_smooth(brush: Brush, lines: [List<Point>]) {
  brush.fill_ground("#cec7b4", floor())
  for line in lines { paint_ribbon(brush, "#a69d86", line, 1.0, vec2(0.0, 0.0)) }
}

// Each groove has a shaded side and a sunlit one.
pub fn paint_raked(brush: Brush, lines: [List<Point>]) {
  brush.fill_ground("#e2dccb", floor())
  for line in lines { paint_ribbon(brush, "#f4f0e3", line, 1.9, vec2(2.6, 4.4)) }
  for line in lines { paint_ribbon(brush, "#cdc6b3", line, 3.5, vec2(-0.6, -1.0)) }
  for line in lines { paint_ribbon(brush, "#b3ab97", line, 1.9, vec2(-0.3, -0.4)) }
  for line in lines { paint_ribbon(brush, "#9a927f", line, 0.7, vec2(0.0, 0.0)) }
}

// A line that has a width on the ground, so that it narrows into the distance.
fn paint_ribbon(brush: Brush, color: Str, line: [Point], half_width: F64, shift: Point) {
  var near_side = List<Point>(), far_side = List<Point>()
  for i, point in line {
    heading = line[min(i + 1, line.size - 1)] - line[max(i - 1, 0)]
    aside = heading.normalize_or_zero().perpendicular() * half_width
    near_side.push(point + shift + aside)
    far_side.push(point + shift - aside)
  }

  brush.fill_ground(color, near_side + far_side.reversed())
}

// The grain of the gravel and the shade of the walls, which lie over raked and smooth alike.
pub fn paint_grain(brush: Brush, tile: HTMLCanvasElement) {
  if brush.pen.create_pattern(tile, "repeat") is some(grain) {
    brush.pen.fill_style = grain
    brush.pen.fill_rect(0, 0, frame_width, frame_height)
  }

  for reach in [0.0, 4.0, 8.0, 12.0] {
    brush.fill_path("#27304a0c", () => {
      brush.trace_ground(rectangle(0.0, 0.0, 62.0 + reach, grid.depth))
      brush.trace_ground(rectangle(0.0, 0.0, grid.width, 20.0 + reach))
    })
  }
}

pub fn grain_tile() -> HTMLCanvasElement {
  tile = document.create_element("canvas")
  tile.width = 160
  tile.height = 160
  pen = tile.get_context("2d") else return tile
  var rng = random.new(2)
  for color in ["#4a42301c", "#ffffff38", "#3a34282e"] {
    pen.fill_style = color
    for _ in 0..2200 { pen.fill_rect(rng.below(160), rng.below(160), 1.3, 1.1) }
  }

  tile
}
