// Drawing a stone. Its top edge is the same outline that the lines of sight use.
import math { pi }
import random { Rng }
import vectors { vec2 }
import ../rules/grid { Point }
import ../rules/stones { Shape, Stone }
import ./brush { Brush, circle }
import ./camera { Camera }
import ./chance

table hue_of(shape: Shape) -> Int {
  :low      => 35
  :leaning  => 150
  :tall     => 205
  :flat     => 25
  :mountain => 60
}

// The outline in centimeters from the middle of the stone's foot, with y pointing up.
pub fn outline_of(shape: Shape) -> List<Point> {
  shape.outline().map(((x, y)) => vec2(F64((x - 50) * shape.width), F64(y * shape.height)) / 100.0)
}

// The near edge of the stone's foot, from right to left. It bulges more the higher the camera is.
fn foot_of(shape: Shape, squash: F64) -> List<Point> {
  radius = F64(shape.width) / 2.0
  List.filled_by(6, i => {
    angle = pi * F64(i + 1) / 7.0
    vec2(angle.cos() * radius, -angle.sin() * radius * squash * 0.72)
  })
}

pub fn farthest_first(stones: [Stone], camera: Camera) -> List<Stone> {
  stones.sorted_by(stone => -camera.distance_to(grid.center_of(stone.cell)))
}

// The stone's whole edge, as it appears in the frame.
pub fn silhouette(stone: Stone, camera: Camera) -> List<Point> {
  center = grid.center_of(stone.cell)
  scale = vec2(1.0, -camera.rise()) * camera.scale_at(center)
  edge = outline_of(stone.shape) + foot_of(stone.shape, camera.squash_at(center))
  edge.map(corner => camera.project(center) + corner.times(scale))
}

// The stone that shows at some place in the overhead view.
pub fn stone_at(stones: [Stone], place: Point) -> Stone? {
  farthest_first(stones, :overhead).last_where(it => encloses(silhouette(it, :overhead), place))
}

// A line from a point that's inside crosses the edge an odd number of times.
fn encloses(edge: [Point], point: Point) -> Bool {
  var is_inside = false
  for i, a in edge {
    b = edge[(i + 1) % edge.size]
    if (a.x <= point.x) == (b.x <= point.x) { continue }
    if a.mix(b, (point.x - a.x) / (b.x - a.x)).y > point.y { is_inside = not is_inside }
  }

  is_inside
}

pub fn paint(brush: Brush, stone: Stone) {
  center = grid.center_of(stone.cell)
  foot = foot_of(stone.shape, brush.camera.squash_at(center))
  outline = outline_of(stone.shape)
  var rng = random.stream(1, stone.cell)
  brush.upright(center, () => {
    brush.fill(shade(stone.shape, 36.0), outline + foot)
    brush.within([outline + foot], () => {
      paint_facets(brush, stone.shape, foot, edit rng)
      paint_weathering(brush, stone.shape, edit rng)
      damp = [outline[outline.size - 1]] + foot + [outline[0]]
      for width in [8.0, 18.0, 32.0] { brush.stroke("#1f2c1424", width, damp) }
      brush.stroke("#1d1e1a55", 2.0, outline)
    })
  })
}

fn shade(shape: Shape, lightness: F64) -> Text {
  "hsl({hue_of(shape)} 7% {lightness.to_fixed(0)}%)"
}

// A shoulder runs across the stone's face. The facets above it catch the sun, which is on the left.
fn paint_facets(brush: Brush, shape: Shape, foot: [Point], edit rng: Rng) {
  outline = outline_of(shape)
  var shoulder = List<Point>()
  for corner in outline {
    drop = F64(shape.width) * chance.between(edit rng, 0.1, 0.26)
    shoulder.push(vec2(corner.x * chance.between(edit rng, 0.5, 0.78), corner.y * 0.84 - drop))
  }

  for i in 1..outline.size {
    (a, b) = (shoulder[i - 1], shoulder[i])
    light = 37.0 - 22.0 * (a.x + b.x) / F64(shape.width) + chance.between(edit rng, -4.0, 4.0)
    floor = foot[foot.size / 2].y - 1.0
    brush.fill(shade(shape, light), [a, b, vec2(b.x * 1.25, floor), vec2(a.x * 1.25 - 1.0, floor)])
  }

  for i in 1..outline.size {
    facing = (outline[i] - outline[i - 1]).normalize_or_zero()
    light = 42.0 + 15.0 * facing.y + 14.0 * facing.x + chance.between(edit rng, -3.0, 3.0)
    brush.fill(shade(shape, light), [outline[i - 1], outline[i], shoulder[i], shoulder[i - 1]])
  }
}

fn paint_weathering(brush: Brush, shape: Shape, edit rng: Rng) {
  (width, height) = (F64(shape.width), F64(shape.height))
  middle = vec2(0.0, height * 0.4)
  reach = max(width, height) * 0.62
  grain = if height > width { vec2(0.25, 1.0) } else { vec2(1.0, 0.2) }
  for _ in 0..16 {
    start = chance.near(edit rng, middle, reach)
    bend = chance.near(edit rng, start + grain * 12.0, 4.0)
    color = if rng.chance(0.6) { "#14161433" } else { "#f3f0e426" }
    brush.stroke(color, 1.0, [start, bend, chance.near(edit rng, bend + grain * 14.0, 5.0)])
  }

  for color in ["#d3d9b455", "#8fa25a55", "#11131122"] {
    cluster = chance.near(edit rng, middle, reach * 0.6)
    for _ in 0..14 {
      size = chance.between(edit rng, 0.7, 2.4)
      brush.oval(color, chance.near(edit rng, cluster, 14.0), size, size)
    }
  }
}

// The sun is behind the left wall, so a shadow falls to the right and a little forward.
pub fn paint_shadow(brush: Brush, stone: Stone) {
  center = grid.center_of(stone.cell)
  for size in [1.0, 1.06, 1.12] {
    cast = outline_of(stone.shape)
      .map(it => center + (vec2(-0.1, 0.66) * it.x + vec2(0.95, 0.26) * it.y) * size)
    brush.fill_ground("#20283a1a", cast)
    bed = circle(vec2(0.0, 0.0), F64(stone.shape.width) * 0.5 * size)
    brush.fill_ground("#1a221418", bed.map(it => center + vec2(it.x + 4.0, it.y * 0.6)))
  }
}
