// Where things in the courtyard appear in the picture.
import vectors { vec2 }
import ../rules/grid { Point }
import ../rules/sight { Seat, eye_height }
import ../rules/stones { Stone }

// Every picture is drawn in a frame of this size, which is then scaled to fit its canvas.
pub const frame_width = 1440.0
pub const frame_height = 960.0

// The view from a seat is a panorama, in which each bearing is one column of the picture. That's
// how the lines of sight are worked out too, so it shows just the stones that are counted.
// `heading` is the bearing of the frame's middle, and `zoom` is the frame's units to a radian.
pub data Outlook { seat: Seat, heading: F64, zoom: F64 }

pub type Camera = overhead | seated(Outlook)

// Eye level, in the view from a seat.
pub const horizon = 370.0

// In radians. In a narrower view, the foot of the nearest stone would be below the frame.
const least_half_angle = 0.92

// The overhead view has a little perspective, as if from a long way off.
const overhead_distance = 4200.0
const overhead_height = 3860.0
const overhead_front = 778.0

// Looks toward the middle of the garden, as widely as it takes to have every stone in the frame.
pub fn from_seat(seat: Seat, stones: [Stone]) -> Camera {
  claim result is :seated(outlook) and outlook.seat == seat

  ahead = seat.bearing_of(vec2(grid.width / 2.0, grid.depth / 3.0))
  var left = ahead - least_half_angle, right = ahead + least_half_angle
  for stone in stones {
    center = grid.center_of(stone.cell)
    half = F64(stone.shape.width) / 2.0 / seat.distance_to(center) + 0.05
    left = min(left, seat.bearing_of(center) - half)
    right = max(right, seat.bearing_of(center) + half)
  }

  :seated(Outlook { seat, heading: (left + right) / 2.0, zoom: frame_width / (right - left) })
}

// Things that are farther away are drawn first.
pub fn Camera.distance_to(self, point: Point) -> F64 {
  match self {
    :overhead => overhead_distance + grid.depth - point.y
    :seated(outlook) => outlook.seat.distance_to(point)
  }
}

// How many units of the frame a centimeter takes up, from side to side.
pub fn Camera.scale_at(self, point: Point) -> F64 {
  (if self is :seated(outlook) { outlook.zoom } else { overhead_distance }) / @distance_to(point)
}

// How much shorter than that a centimeter of height looks.
pub fn Camera.rise(self) -> F64 {
  if self is :overhead { 0.8 } else { 1.0 }
}

// How much a circle on the ground is flattened.
pub fn Camera.squash_at(self, point: Point) -> F64 {
  (if self is :overhead { overhead_height } else { eye_height }) / @distance_to(point)
}

pub fn Camera.project(self, point: Point, height: F64 = 0.0) -> Point {
  scale = @scale_at(point)
  match self {
    :overhead => vec2(
      frame_width / 2.0 + (point.x - grid.width / 2.0) * scale,
      overhead_front + overhead_height * (scale - 1.0) - height * scale * @rise(),
    )
    :seated(outlook) => vec2(
      frame_width / 2.0 + (outlook.seat.bearing_of(point) - outlook.heading) * outlook.zoom,
      horizon + (eye_height - height) * scale,
    )
  }
}

// The point on the ground that's at some place in the overhead view.
pub fn ground_at(place: Point) -> Point {
  scale = max(1.0 + (place.y - overhead_front) / overhead_height, 0.1)
  vec2(
    grid.width / 2.0 + (place.x - frame_width / 2.0) / scale,
    grid.depth + overhead_distance - overhead_distance / scale,
  )
}
