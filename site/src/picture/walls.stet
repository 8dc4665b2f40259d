// The earthen walls on three sides of the courtyard, with their tiled roofs, and the gate.
import random
import vectors { vec2 }
import ../rules/grid { Point }
import ./brush { Brush, along }
import ./chance

const wall_height = 140.0
const ridge_height = 172.0
const gate_half_width = 42.0
const timber = "#4b3524"

// `inward` points from the wall into the courtyard.
data Wall { from: Point, to: Point, inward: Point, plaster: Text }

// A line along a wall, at some distance in from it and some height.
data Course { inset: F64, height: F64 }

fn at(inset: F64, height: F64) -> Course { Course { inset, height } }

pub fn paint(brush: Brush) {
  (right, front) = (grid.width, grid.depth + 70.0)
  back = Wall {
    from: vec2(-20.0, 0.0),
    to: vec2(right + 20.0, 0.0),
    inward: vec2(0.0, 1.0),
    plaster: "#cfab76",
  }

  sides = [
    Wall { from: vec2(0.0, 0.0), to: vec2(0.0, front), inward: vec2(1.0, 0.0), plaster: "#a9875a" },
    Wall {
      from: vec2(right, 0.0),
      to: vec2(right, front),
      inward: vec2(-1.0, 0.0),
      plaster: "#dfbf8c",
    },
  ]

  paint_plaster(brush, back)
  for side in sides {
    paint_plaster(brush, side)
    paint_end(brush, side)
  }

  paint_roof(brush, back, 0.0)
  for side in sides {
    paint_roof(brush, Wall { ..side, from: side.from - vec2(0.0, 20.0) }, 0.0)
  }

  paint_gate(brush, back)
}

fn Wall.place(self, brush: Brush, point: Point, course: Course) -> Point {
  brush.camera.project(point + @inward * course.inset, height: course.height)
}

// The surface between two courses.
fn Wall.band(self, brush: Brush, low: Course, high: Course) -> List<Point> {
  points = along(@from, @to)
  points.map(it => @place(brush, it, low)) + points.reversed().map(it => @place(brush, it, high))
}

// Lines from one course to another, at even spaces along the wall.
fn Wall.ribs(self, brush: Brush, color: Str, spacing: F64, width: F64, low: Course, high: Course) {
  count = ((@to - @from).length() / spacing).round().to_int_clamped(1, 1000)
  for i in 0..=count {
    point = @from.mix(@to, F64(i) / F64(count))
    ends = [@place(brush, point, low), @place(brush, point, high)]
    brush.stroke(color, width * brush.camera.scale_at(point), ends)
  }
}

fn paint_plaster(brush: Brush, wall: Wall) {
  face = wall.band(brush, at(0.0, 0.0), at(0.0, wall_height))
  brush.fill(wall.plaster, face)
  brush.within([face], () => {
    paint_stains(brush, wall)
    wall.ribs(brush, "#5b412bcc", 219.0, 6.0, at(0.0, 0.0), at(0.0, wall_height))
    for depth in [26.0, 36.0, 46.0] {
      brush.fill("#3a26141c", wall.band(brush, at(0.0, wall_height - depth), at(0.0, wall_height)))
    }

    brush.fill("#858074", wall.band(brush, at(0.0, 0.0), at(0.0, 15.0)))
    wall.ribs(brush, "#5f5b52", 41.0, 1.5, at(0.0, 0.0), at(0.0, 14.0))
  })
}

// The end of a side wall, where it meets the veranda.
fn paint_end(brush: Brush, wall: Wall) {
  corners = [
    at(0.0, 0.0),
    at(0.0, wall_height),
    at(-20.0, ridge_height),
    at(-40.0, wall_height),
    at(-40.0, 0.0),
  ]
  places = corners.map(corner => wall.place(brush, wall.to, corner))
  brush.fill("#c39f6c", places)
  brush.stroke(timber, 5.0 * brush.camera.scale_at(wall.to), places)
}

// The clay was boiled in oil, which seeps out over the years.
fn paint_stains(brush: Brush, wall: Wall) {
  var rng = random.new(5)
  for _ in 0..260 {
    point = wall.from.mix(wall.to, rng.float())
    place = wall.place(brush, point, at(0.0, wall_height * rng.float() * rng.float()))
    size = chance.between(edit rng, 12.0, 64.0) * brush.camera.scale_at(point)
    color = if rng.chance(0.6) { "#6b452409" } else { "#f6e3bb0d" }
    brush.oval(color, place, size, size * chance.between(edit rng, 0.15, 0.5))
  }
}

fn paint_roof(brush: Brush, wall: Wall, lift: F64) {
  eave = at(14.0, wall_height + lift)
  ridge = at(-20.0, ridge_height + lift)
  far_eave = at(-54.0, wall_height + lift)
  brush.fill("#4a5056", wall.band(brush, far_eave, ridge))
  wall.ribs(brush, "#5d646b", 15.0, 5.0, far_eave, ridge)
  brush.fill(timber, wall.band(brush, at(14.0, eave.height - 8.0), eave))
  brush.fill("#3f454b", wall.band(brush, eave, ridge))
  wall.ribs(brush, "#666e75", 15.0, 6.5, eave, ridge)
  wall.ribs(brush, "#8b939a88", 15.0, 1.6, eave, ridge)
  brush.fill(
    "#343a40",
    wall.band(brush, at(-13.0, ridge.height - 4.0), at(-27.0, ridge.height + 5.0)),
  )
  brush.fill(
    "#79818a",
    wall.band(brush, at(-19.0, ridge.height + 3.0), at(-25.0, ridge.height + 6.0)),
  )
}

// The stretch of a wall that's this far to either side of the gate's middle.
fn Wall.around_gate(self, half_width: F64) -> Wall {
  middle = grid.center_of(grid.gate).x
  Wall { ..self, from: vec2(middle - half_width, 0.0), to: vec2(middle + half_width, 0.0) }
}

fn paint_gate(brush: Brush, back: Wall) {
  frame = back.around_gate(gate_half_width + 10.0)
  opening = back.around_gate(gate_half_width)
  brush.fill(timber, frame.band(brush, at(0.0, 0.0), at(0.0, wall_height + 30.0)))
  brush.fill("#263a28", opening.band(brush, at(0.0, 0.0), at(0.0, wall_height + 6.0)))

  // Bamboo shows through the opening.
  opening.around_gate(34.0).ribs(brush, "#4f6f3f", 17.0, 3.5, at(0.0, 20.0), at(0.0, wall_height))
  opening.around_gate(27.0).ribs(brush, "#7d9a55", 27.0, 4.5, at(0.0, 20.0), at(0.0, wall_height))
  brush.fill("#56703c", opening.band(brush, at(0.0, 0.0), at(0.0, 26.0)))
  brush.fill("#a39d8e", opening.around_gate(24.0).band(brush, at(0.0, 0.0), at(0.0, 10.0)))
  brush.fill("#8f8a7c", opening.around_gate(16.0).band(brush, at(0.0, 14.0), at(0.0, 21.0)))
  paint_roof(brush, back.around_gate(gate_half_width + 40.0), 30.0)
}
