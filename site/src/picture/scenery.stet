// All that surrounds the gravel: the sky, the trees, the walls and the veranda.
import browser
import random { Rng }
import vectors { vec2 }
import extra/perlin
import ../rules/grid { Point }
import ../rules/sight { Seat }
import ./brush { Brush, along, circle, rectangle }
import ./camera { Camera, frame_height, frame_width, horizon }
import ./chance
import ./walls

const veranda_edge = grid.depth + 70.0
const veranda_height = 45.0

pub table color_of(seat: Seat) -> Literal {
  :left   => "#3f5f94"
  :middle => "#c2562f"
  :right  => "#7d4a7c"
}

table Foliage | hue: Int | saturation: Int | lightness: F64 {
  pine        | 135      | 22              | 19.0
  oak         | 92       | 30              | 26.0
  maple       | 11       | 60              | 35.0
  ginkgo      | 42       | 58              | 39.0
}

pub fn paint(brush: Brush) {
  if brush.camera is :overhead {
    brush.fill("#28392a", rectangle(0.0, 0.0, frame_width, frame_height))
  } else {
    paint_sky(brush)
  }

  paint_trees(brush)
  paint_drain(brush)
  walls.paint(brush)
  paint_veranda(brush)
  if brush.camera is :overhead {
    for seat in Seat.all { paint_cushion(brush, seat) }
  } else {
    paint_eaves(brush)
  }
}

// The seat whose cushion is at some place in the overhead view.
pub fn seat_at(place: Point) -> Seat? {
  Seat.all.first_where(seat => {
    (Camera.overhead.project(seat.position(), height: veranda_height) - place).length() < 58.0
  })
}

fn paint_sky(brush: Brush) {
  sky = brush.pen.create_linear_gradient(0, 0, 0, horizon)
  sky.add_color_stop(0, "#aec8cf")
  sky.add_color_stop(0.7, "#f1e7cd")
  brush.pen.fill_style = sky
  brush.pen.fill_rect(0, 0, frame_width, horizon)
  paint_hills(brush, "#b4c3bf", 1, 235.0)
  paint_hills(brush, "#8ea79c", 2, 170.0)
  paint_hills(brush, "#33493a", 3, 85.0)
}

// Hills are so far off that they only depend on which way the camera faces.
fn paint_hills(brush: Brush, color: Str, seed: u64, height: F64) {
  :seated(outlook) = brush.camera else return
  skyline = perlin.Noise { grid_spacing: 1.1, seed, octaves: 4 }
  ridge = along(vec2(0.0, 0.0), vec2(frame_width, 0.0)).map(place => {
    bearing = outlook.heading + (place.x - frame_width / 2.0) / outlook.zoom
    vec2(place.x, horizon - height * (1.0 + 0.45 * skyline.sample(bearing, 0.0)))
  })

  brush.fill(color, ridge + [vec2(frame_width, frame_height), vec2(0.0, frame_height)])
}

// The edge of the roof that the player is sitting under.
fn paint_eaves(brush: Brush) {
  for i in 0..=20 {
    x = F64(i) * frame_width / 20.0
    lean = (x - frame_width / 2.0) * 0.03
    brush.stroke("#3a291c", 17.0, [vec2(x + lean, 0.0), vec2(x, 40.0)])
  }

  brush.fill("#281c13", rectangle(0.0, 0.0, frame_width, 28.0))
}

fn paint_trees(brush: Brush) {
  var rng = random.new(11), trees = List<(Point, Foliage)>()
  kinds = [
    Foliage.pine,
    :oak,
    :pine,
    :maple,
    :maple,
    :oak,
    :pine,
    :oak,
    :ginkgo,
    :pine,
    :oak,
    :maple,
  ]
  for i, kind in kinds {
    trees.push((vec2(F64(i) * 140.0 - 130.0, chance.between(edit rng, -150.0, -90.0)), kind))
  }

  for i in 0..6 {
    trees.push((vec2(-170.0, F64(i) * 150.0), kinds[i + 5]))
    trees.push((vec2(grid.width + 170.0, F64(i) * 150.0), kinds[i]))
  }

  trees.sort_by(tree => -brush.camera.distance_to(tree.0).to_int_clamped())
  for (point, kind) in trees {
    brush.upright(point, () => paint_tree(brush, kind, edit rng))
  }
}

// A crown is made of boughs, and each of those of leaves that are lighter toward the sun.
fn paint_tree(brush: Brush, kind: Foliage, edit rng: Rng) {
  height = chance.between(edit rng, 170.0, 250.0)
  brush.stroke("#33271c", 12.0, [vec2(0.0, 0.0), vec2(6.0, height)])
  for _ in 0..13 {
    bough = chance.near(edit rng, vec2(0.0, height), 105.0)
    brush.oval(kind.shade(-4.0), bough, 46.0, 30.0)
    for _ in 0..70 {
      leaf = chance.near(edit rng, vec2(0.0, 0.0), 1.0)
      light = 6.0 + 8.0 * leaf.y - 3.0 * leaf.x + chance.between(edit rng, -3.0, 3.0)
      size = chance.between(edit rng, 3.5, 7.5)
      brush.oval(kind.shade(light), bough + leaf.times(vec2(56.0, 36.0)), size, size * 0.7)
    }
  }
}

fn Foliage.shade(self, light: F64) -> Text {
  "hsl({@hue} {@saturation}% {(@lightness + light).to_fixed(0)}%)"
}

// A channel of dark pebbles catches the rain from the eaves.
fn paint_drain(brush: Brush) {
  brush.fill_ground("#33363a", rectangle(0.0, grid.depth, grid.width, veranda_edge + 80.0))
  var rng = random.new(3)
  for color in ["#464b50", "#585e63", "#72777a"] {
    brush.fill_path(
      color,
      () => for _ in 0..520 {
        point = vec2(grid.width * rng.float(), grid.depth + chance.between(edit rng, 14.0, 100.0))
        brush.trace_spot(point, chance.between(edit rng, 2.5, 5.0))
      },
    )
  }

  brush.fill_ground("#9b968a", rectangle(0.0, grid.depth, grid.width, grid.depth + 11.0))
}

fn paint_veranda(brush: Brush) {
  var rng = random.new(8)

  // From a seat, only the boards in front of it can be seen.
  for board in 0..if brush.camera is :overhead { 8 } else { 4 } {
    back = veranda_edge + F64(board) * 22.0
    var left = -400.0 - 300.0 * rng.float()
    while left < grid.width + 400.0 {
      right = left + chance.between(edit rng, 380.0, 620.0)
      paint_board(brush, left, right, back, edit rng)
      left = right
    }
  }
}

fn paint_board(brush: Brush, left: F64, right: F64, back: F64, edit rng: Rng) {
  brush.fill_ground(
    "#35241a",
    rectangle(left, back, right + 1.0, back + 23.0),
    height: veranda_height,
  )
  color = "hsl(26 36% {rng.between(31, 37)}%)"
  brush.fill_ground(color, rectangle(left + 1.0, back, right, back + 21.0), height: veranda_height)
  for _ in 0..9 {
    start = vec2(chance.between(edit rng, left, right), back + chance.between(edit rng, 2.0, 19.0))
    grain = along(start, vec2(min(start.x + 240.0, right), start.y))
    places = grain.map(point => brush.camera.project(point, height: veranda_height))
    brush.stroke(if rng.chance(0.5) { "#2d1c1022" } else { "#e8c39a16" }, 1.2, places)
  }
}

fn paint_cushion(brush: Brush, seat: Seat) {
  center = seat.position()
  outline = circle(vec2(0.0, 0.0), 1.0)
    .map(it => center + it.map(x => x.sign() * x.abs().pow(0.4)).times(vec2(40.0, 33.0)))
  brush.fill_ground("#1d110866", outline.map(it => it + vec2(6.0, 4.0)), height: veranda_height)
  brush.fill_ground(color_of(seat), outline, height: veranda_height)
  brush.fill_ground("#00000040", outline, height: veranda_height)
  brush.fill_ground(color_of(seat), outline, height: veranda_height + 9.0)
  for size in [0.85, 0.65, 0.4] {
    brush.fill_ground(
      "#ffffff0e",
      outline.map(it => center.mix(it, size)),
      height: veranda_height + 10.0,
    )
  }

  brush.fill_path("#ecdfc0", () => brush.trace_spot(center, 2.6, height: veranda_height + 10.0))
}
