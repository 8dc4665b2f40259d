// Where things in the courtyard appear in the picture.
import vectors { vec2 }
import ../rules/grid { Point }

// Every picture is drawn in a frame of this size, which is then scaled to fit its canvas.
pub const frame_width = 1440.0
pub const frame_height = 960.0

pub type Camera = overhead

// The overhead view has a little perspective, as if from a long way off.
const overhead_distance = 4200.0
const overhead_height = 3860.0
const overhead_front = 778.0

// How many units of the frame a centimeter takes up, from side to side.
pub fn Camera.scale_at(self, point: Point) -> F64 {
  overhead_distance / (overhead_distance + grid.depth - point.y)
}

// How much shorter than that a centimeter of height looks.
pub fn Camera.rise(self) -> F64 { 0.8 }

// How much a circle on the ground is flattened.
pub fn Camera.squash_at(self, point: Point) -> F64 {
  @scale_at(point) * overhead_height / overhead_distance
}

// Things that are farther away are drawn first.
pub fn Camera.distance_to(self, point: Point) -> F64 { grid.depth - point.y }

pub fn Camera.project(self, point: Point, height: F64 = 0.0) -> Point {
  scale = @scale_at(point)
  vec2(
    frame_width / 2.0 + (point.x - grid.width / 2.0) * scale,
    overhead_front + overhead_height * (scale - 1.0) - height * scale * @rise(),
  )
}

// The point on the ground that's at some place in the overhead view.
pub fn ground_at(place: Point) -> Point {
  scale = max(1.0 + (place.y - overhead_front) / overhead_height, 0.1)
  vec2(
    grid.width / 2.0 + (place.x - frame_width / 2.0) / scale,
    grid.depth + overhead_distance - overhead_distance / scale,
  )
}
