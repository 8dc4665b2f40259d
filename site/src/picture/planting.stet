// Drawing what lies flat on the gravel: moss, slabs and the stones' shadows.
import browser
import math { tau }
import random
import vectors { vec2 }
import extra/perlin
import ../rules/garden { Garden }
import ../rules/grid { Cell, Point }
import ./brush { Brush, rectangle, toward }
import ./chance
import ./field
import ./pattern
import ./rocks

const moss_greens = ["#486030", "#62803c", "#7a9648", "#9bb05c"]

// Nothing that's set on a cell shows farther from it than this. A tall stone's shadow comes
// nearest.
const reach = 165.0

// A rectangle on the ground.
pub data Area { low: Point, high: Point }

pub const everywhere = Area { low: vec2(0.0, 0.0), high: vec2(grid.width, grid.depth) }

fn Area.grown(self, by: F64) -> Area {
  Area { low: @low - vec2(by, by), high: @high + vec2(by, by) }
}

fn Area.has(self, point: Point) -> Bool { point.max(@low).min(@high) == point }
pub fn Area.outline(self) -> List<Point> { rectangle(@low.x, @low.y, @high.x, @high.y) }

// Where two gardens look different. Moss is slow to paint, so a change only repaints this much.
pub fn changed_area(before: Garden, after: Garden) -> Area {
  moved = (before.stones + after.stones).filter(it => before.stones.has(it) != after.stones.has(it))
  changed = grid.cells_where(cell => before.covers[cell] != after.covers[cell]).keys()
    + moved.map(stone => stone.cell)
  first = grid.center_of(changed.first() else grid.gate)
  var area = Area { low: first, high: first }
  for center in changed.map(grid.center_of) {
    area = Area { low: area.low.min(center), high: area.high.max(center) }
  }

  area.grown(reach)
}

// The picture is only right inside the area.
pub fn paint(brush: Brush, garden: Garden, area: Area) {
  // Every stone is bedded in moss.
  nearby = area.grown(80.0)
  paint_moss(
    brush,
    grid.cells_where(it => not garden.is_walkable(it) and nearby.has(grid.center_of(it))).keys(),
  )
  for cell in grid.cells_where(it => garden.shows(it, :slab)) { paint_slab(brush, cell) }
  for stone in garden.stones { rocks.paint_shadow(brush, stone) }
}

fn paint_moss(brush: Brush, cells: [Cell]) {
  ragged = perlin.Noise { grid_spacing: 42.0, octaves: 2 }
  edge = pattern.distance_field(cells.map(cell => (cell, 0.0)), 9.0)
    .map((point, it) => if it < 45.0 { it + 4.5 * ragged.sample(point.x, point.y) } else { it })
  outline = edge.contours(29.0)
  fill_shapes(brush, "#3d382655", edge.contours(32.0), vec2(1.0, 1.5))
  fill_shapes(brush, "#364a22", outline, vec2(0.0, 1.0))
  fill_shapes(brush, "#577136", edge.contours(26.5), vec2(-0.5, -1.5))
  for shade, color in moss_greens {
    brush.fill_path(color, () => for cell in cells { trace_tufts(brush, cell, shade, edge) })
  }
}

fn fill_shapes(brush: Brush, color: Str, outlines: [List<Point>], shift: Point) {
  brush.fill_path(
    color,
    () => for outline in outlines { brush.trace_ground(outline.map(point => point + shift)) },
  )
}

// The lighter shades only grow here and there, which makes the moss look mounded.
fn trace_tufts(brush: Brush, cell: Cell, shade: Int, edge: field.Field) {
  mounds = perlin.Noise { grid_spacing: 70.0, seed: 4 }
  var rng = random.stream(shade, cell)
  for _ in 0..44 {
    point = chance.near(edit rng, grid.center_of(cell), 33.0)
    light = mounds.sample(point.x, point.y) + chance.between(edit rng, -0.5, 0.5)
    radius = chance.between(edit rng, 1.0, 3.4 - 0.5 * F64(shade))
    if light > 0.45 * F64(shade) - 1.0 and edge.at(point) < 29.0 - 2.0 * F64(shade) {
      brush.trace_spot(point, radius)
    }
  }
}

fn paint_slab(brush: Brush, cell: Cell) {
  var rng = random.stream(9, cell), outline = List<Point>()
  center = grid.center_of(cell)
  turn = rng.float()
  for i in 0..8 {
    angle = tau * (F64(i) + turn + chance.between(edit rng, -0.25, 0.25)) / 8.0
    outline.push(center + toward(angle) * chance.between(edit rng, 22.0, 26.0))
  }

  lightness = rng.between(52, 60)
  brush.fill_ground("#2a281e44", outline.map(it => center.mix(it, 1.1) + vec2(2.0, 1.5)))
  brush.fill_ground("#5a5a55", outline)
  brush.fill_ground("hsl(50 5% {lightness + 10}%)", outline, height: 6.0)
  brush.fill_ground(
    "hsl(50 4% {lightness}%)",
    outline.map(it => center.mix(it, 0.92) + vec2(1.0, 1.0)),
    height: 6.0,
  )
  for color in ["#ffffff2a", "#22221e26"] {
    brush.fill_path(
      color,
      () => for _ in 0..16 {
        brush.trace_spot(chance.near(edit rng, center, 17.0), 0.6 + 1.6 * rng.float(), height: 6.0)
      },
    )
  }
}
