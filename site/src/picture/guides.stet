// What's drawn over the garden to help the player, and isn't part of it.
import browser
import vectors { vec2 }
import ../rules/grid { Cell, Point }
import ../rules/raking { Raking }
import ../rules/sight { Seat, Sight }
import ../rules/stones { Stone }
import ./brush { Brush, circle }
import ./rocks
import ./scenery

// What a press would do where the cursor is.
pub type Hint = lay(Cell) | set(Stone) | refuse(Stone) | grasp(Stone) | single_out(Stone)

pub fn paint_place(brush: Brush, hint: Hint) {
  match hint {
    :lay(cell) => paint_ring(brush, "#fffdf5", cell, 27.0)
    :set(stone) | :grasp(stone) | :single_out(stone) =>
      paint_ring(brush, "#fffdf5", stone.cell, radius_of(stone))
    :refuse(stone) => paint_ring(brush, "#c2402a", stone.cell, radius_of(stone))
  }
}

pub fn paint_ghost(brush: Brush, hint: Hint) {
  if hint is :set(stone) { brush.faded(0.4, () => rocks.paint(brush, stone)) }
}

// The cells that he's been called to are filled together, so that no seams show between them.
pub fn paint_tint(brush: Brush, marked: [Cell]) {
  if marked.is_empty() { return }
  brush.fill_path("#e08a2e33", () => for cell in marked { brush.trace_ground(hexagon_of(cell)) })
}

// A cell's own part of the honeycomb, cut short at the edges of the floor.
fn hexagon_of(cell: Cell) -> List<Point> {
  unit = vec2(grid.cell_width / 2.0, grid.row_depth / 3.0)
  [(0.0, -2.0), (1.0, -1.0), (1.0, 1.0), (0.0, 2.0), (-1.0, 1.0), (-1.0, -1.0)].map(((x, y)) => {
    corner = grid.center_of(cell) + vec2(x * unit.x, y * unit.y)
    vec2(corner.x, corner.y.clamp(0.0, grid.depth))
  })
}

// A line of fading dots shows the next few steps that the gardener has in mind.
pub data Dot { center: Point, opacity: F64 }

pub fn dots_ahead(raking: Raking, progress: F64) -> List<Dot> {
  if progress <= 0.0 { return [] }
  List
    .filled_by(28, i => ((progress * 2.0).floor() + F64(i + 2)) / 2.0)
    .filter(ahead => ahead < F64(raking.steps.size))
    .map(ahead => Dot {
      center: raking.position_at(ahead),
      opacity: 0.55 * (1.0 - (ahead - progress) / 15.0),
    })
}

pub fn paint_dot(brush: Brush, dot: Dot) {
  brush.faded(
    dot.opacity,
    () => brush.fill_path("#31486f", () => brush.trace_spot(dot.center, 2.4)),
  )
}

// A line from a seat to a stone, which is dashed if the stone is hidden from there.
pub data SightLine { seat: Seat, stone: Stone, is_seen: Bool }

pub fn sight_lines(sight: Sight, stones: [Stone]) -> List<SightLine> {
  List.filled_by(stones.size, i => SightLine {
    seat: sight.seat,
    stone: stones[i],
    is_seen: sight.is_seen[i],
  })
}

pub fn paint_sight_line(brush: Brush, line: SightLine) {
  color = scenery.color_of(line.seat)
  ends = [line.seat.position(), grid.center_of(line.stone.cell)].map(it => brush.camera.project(it))
  brush.faded(0.8, () => {
    if not line.is_seen { brush.pen.set_line_dash([7.0, 10.0]) }

    // The line starts just clear of the cushion.
    start = ends[0].mix(ends[1], (ends[0].y - 850.0) / (ends[0].y - ends[1].y))
    brush.stroke(color, if line.is_seen { 2.0 } else { 3.0 }, [start, ends[1]])
  })
}

// A shut eye in the seat's color, above a stone that's hidden from it.
pub fn paint_shut_eye(brush: Brush, line: SightLine) {
  top = brush.camera.project(grid.center_of(line.stone.cell), height: F64(line.stone.shape.height))
  center = top + vec2(F64(Int(line.seat) - 1) * 27.0, -17.0)
  brush.oval("#fffdf5", center, 14.5, 14.5)
  brush.oval(scenery.color_of(line.seat), center, 13.0, 13.0)
  lid = [vec2(-8.0, -3.0), vec2(-4.5, 0.8), vec2(0.0, 2.0), vec2(4.5, 0.8), vec2(8.0, -3.0)]
  brush.stroke("#fffdf5", 2.0, lid.map(it => center + it))
  for root in lid[1..4] {
    brush.stroke("#fffdf5", 1.7, [center + root, center + root + vec2(root.x * 0.5, 4.0)])
  }
}

fn radius_of(stone: Stone) -> F64 { F64(stone.shape.width) / 2.0 + 9.0 }

fn paint_ring(brush: Brush, color: Str, cell: Cell, radius: F64) {
  ring = circle(grid.center_of(cell), radius).map(point => brush.camera.project(point))
  brush.stroke("#2b271d77", 6.0, ring)
  brush.stroke(color, 3.0, ring)
}
