// Which stones can be seen from each seat on the veranda.
//
// Each stone is turned into its silhouette, as it looks from the seat. It's seen if an upright
// square, half a degree each way, fits in the part of that which no nearer stone covers.
import vectors { vec2 }
import ./grid { Point }
import ./stones { Stone }

pub table Seat | title: Str    | offset: F64 {
  left         | "Left seat"   | -380.0
  middle       | "Middle seat" | 0.0
  right        | "Right seat"  | 380.0
}

// Someone who's sitting on the veranda has their eyes this far above the gravel.
pub const eye_height = 120.0
const setback = 160.0

// Angles are counted in whole ticks, which are finer than a pixel of the view from a seat.
pub const ticks_per_radian = 2000.0

// Half a degree, rounded up to whole ticks.
const square_side = 18

pub fn Seat.position(self) -> Point { vec2(grid.width / 2.0 + @offset, grid.depth + setback) }

// In radians, clockwise from straight ahead.
pub fn Seat.bearing_of(self, point: Point) -> F64 {
  (point.x - @position().x).atan2(@position().y - point.y)
}

pub fn Seat.distance_to(self, point: Point) -> F64 { (point - @position()).length() }

type Ticks = Int where -100_000 <= it <= 100_000

// `tops` has the height of the outline above eye level at each bearing, starting from `left`.
// `foot` is the height of the ground that it stands on.
// `distance` isn't rounded, since stones that stand side by side can differ by under a centimeter.
pub data Silhouette { distance: F64, left: Ticks, foot: Ticks, tops: List<Ticks> }
  where tops.size > 0

fn to_ticks(radians: F64) -> Ticks {
  (radians * ticks_per_radian).round().to_int_clamped(-100_000, 100_000)
}

// A stone is round in plan, so it shows the same outline to every seat.
pub fn silhouette_of(stone: Stone, seat: Seat) -> Silhouette {
  claim never panics

  center = grid.center_of(stone.cell)
  distance = seat.distance_to(center)
  spread = F64(stone.shape.width) / distance
  count = max(to_ticks(spread), 1)
  outline = stone.shape.outline()
  Silhouette {
    distance,
    left: to_ticks(seat.bearing_of(center) - spread / 2.0),
    foot: to_ticks(-eye_height / distance),
    tops: List.filled_by(count, i => {
      height = F64(stone.shape.height) * height_along(outline, (F64(i) + 0.5) / F64(count))
      to_ticks((height - eye_height) / distance)
    }),
  }
}

// The outline's height at some way across it. Both are fractions from 0 to 1.
fn height_along(outline: [(Int, Int)], across: F64) -> F64 {
  for next in 1..outline.size {
    ((x0, y0), (x1, y1)) = (outline[next - 1], outline[next])
    if F64(x1) <= across * 100.0 { continue }
    share = (across * 100.0 - F64(x0)) / (F64(x1) - F64(x0))
    return (F64(y0) + (F64(y1) - F64(y0)) * share) / 100.0
  }

  // That's its right foot.
  0.0
}

// Whether this stone is in front of another, and rises above some height at this bearing.
fn Silhouette.covers(self, other: Silhouette, bearing: Int, height: Int) -> Bool {
  @distance < other.distance
    and @left <= bearing < @left + @tops.size
    and @tops[bearing - @left] > height
}

fn seen_among(all: [Silhouette]) -> List<Bool> {
  claim result.size == all.size and every i, stone in all { result[i] == shows(stone, all) }

  all.map(stone => is_seen(stone, all))
}

fn is_seen(stone: Silhouette, all: [Silhouette]) -> Bool {
  claim result == shows(stone, all)

  for start in 0..stone.tops.size {
    if has_room_at(stone, all, start) { return true }
  }

  false
}

fn has_room_at(stone: Silhouette, all: [Silhouette], start: Size) -> Bool {
  claim result == shows_at(stone, all, start)

  if start > stone.tops.size - square_side { return false }

  // A square that hangs as high as it can has the best chance of clearing the nearer stones.
  top = stone.tops[start..start + square_side].min() else panic("a square has some width")
  bottom = top - square_side
  if bottom < stone.foot { return false }
  for i in start..start + square_side {
    if all.any(other => other.covers(stone, stone.left + i, bottom)) { return false }
  }

  prove holds_square(stone, start, bottom) and is_clear(stone, all, start, bottom)
  true
}

// Whether some square is all inside the stone's silhouette, and clear of the nearer ones.
spec fn shows(stone: Silhouette, all: [Silhouette]) -> Bool {
  any start in 0..stone.tops.size { shows_at(stone, all, start) }
}

spec fn shows_at(stone: Silhouette, all: [Silhouette], start: Int) -> Bool {
  any bottom: Int {
    holds_square(stone, start, bottom) and is_clear(stone, all, start, bottom)
  }
}

// The square's bottom left corner is `start` ticks from the stone's left, at the height `bottom`.
spec fn holds_square(stone: Silhouette, start: Int, bottom: Int) -> Bool {
  0 <= start <= stone.tops.size - square_side
    and bottom >= stone.foot
    and every i in start..start + square_side { bottom + square_side <= stone.tops[i] }
}

// A nearer stone stands lower in the view, so it covers all that's below its top.
spec fn is_clear(stone: Silhouette, all: [Silhouette], start: Int, bottom: Int) -> Bool {
  every i in start..start + square_side {
    every other in all {
      at = stone.left + i - other.left
      if other.distance < stone.distance and 0 <= at < other.tops.size { other.tops[at] <= bottom }
    }
  }
}

// A stone isn't hidden by what's behind it, or by stones that it clears by a whole square.
pub proof fn is_not_hidden_without_cause(
  stone: Silhouette,
  all: [Silhouette],
  start: Int,
  bottom: Int,
) {
  require holds_square(stone, start, bottom)
  require every other in all {
    other.distance >= stone.distance or every top in other.tops { top <= bottom }
  }

  claim shows(stone, all)
}

pub proof fn a_stone_behind_changes_nothing(
  stone: Silhouette,
  all: [Silhouette],
  added: Silhouette,
) {
  require added.distance >= stone.distance
  claim shows(stone, all + [added]) == shows(stone, all)
}

pub proof fn adding_a_stone_reveals_none(stone: Silhouette, all: [Silhouette], added: Silhouette) {
  claim if shows(stone, all + [added]) { shows(stone, all) }
}

// What one seat sees. `is_seen` has an answer for each of the garden's stones, in the same order.
pub data Sight { seat: Seat, is_seen: List<Bool> }

// Whether this is what a seat sees of some stones.
pub spec fn Sight.is_of(self, stones: [Stone], seat: Seat) -> Bool {
  all = stones.map(stone => silhouette_of(stone, seat))
  @seat == seat
    and @is_seen.size == stones.size
    and every i, stone in all { @is_seen[i] == shows(stone, all) }
}

pub fn Sight.seen_count(self) -> Int {
  claim result == @is_seen.count_of(true)

  @is_seen.count(it => it)
}

pub fn look(stones: [Stone], seat: Seat) -> Sight {
  claim result.is_of(stones, seat)
  claim never panics

  Sight { seat, is_seen: seen_among(stones.map(stone => silhouette_of(stone, seat))) }
}

pub fn look_from_each_seat(stones: [Stone]) -> List<Sight> {
  claim result.size == 3 and every seat: Seat { result[Int(seat)].is_of(stones, seat) }

  Seat.all.map(seat => look(stones, seat))
}
