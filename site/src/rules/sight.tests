import math { pi }
import random
import ./samples { garden_of }
import ./spelling
import ./squares
import ./stones { Shape }

fn seen_from(seat: Seat, stones: [(Shape, Int, Int)]) -> List<Bool> {
  look(garden_of(stones).stones, seat).is_seen
}

test "an empty garden has nothing to see" { expect look([], :left).seen_count() == 0 }

test "a stone that stands alone is seen, wherever it is" (seat: Seat, shape: Shape) {
  for cell in 0..grid.cell_count { expect look([Stone { shape, cell }], seat).is_seen == [true] }
}

test "a tall stone hides a low one behind it, but only from the seat that's in line" {
  stones = [(Shape.tall, 12, 11), (Shape.low, 12, 5)]
  expect seen_from(:middle, stones) == [true, false]
  expect seen_from(:left, stones) == [true, true] and seen_from(:right, stones) == [true, true]
}

test "a tall stone shows over a low one" {
  expect seen_from(:middle, [(:low, 12, 11), (:tall, 12, 5)]) == [true, true]
}

// The flat stone is 48 high, and 353 from eyes that are 120 high. So a line over it comes down to
// the low stone's 36 at 353 × 84 / 72 = 412. Row 9 is 440 away, which is past that.
// The mountain is 104 high, so a line over it is still 84 high at row 1, which is 784 away.
test "whether a stone shows over another depends on how high that is" {
  expect seen_from(:middle, [(:flat, 12, 11), (:low, 12, 9)]) == [true, true]
  expect seen_from(:middle, [(:mountain, 12, 11), (:low, 12, 1)]) == [true, false]
}

test "two stones can hide one that neither hides alone" {
  far = (Shape.low, 11, 3)
  left = (Shape.tall, 11, 13)
  right = (Shape.tall, 12, 13)
  expect seen_from(:middle, [far, left])[0] and seen_from(:middle, [far, right])[0]
  expect seen_from(:middle, [far, left, right]) == [false, true, true]
}

// The tall stone is beside the low one, and only 8 mm nearer. It hides the low one's right edge,
// and the one in front hides the rest.
test "a stone that's barely nearer still hides what's behind it" {
  low = (Shape.low, 11, 1)
  tall = (Shape.tall, 12, 1)
  front = (Shape.tall, 11, 11)
  expect seen_from(:middle, [low, tall])[0] and seen_from(:middle, [low, front])[0]
  expect seen_from(:middle, [low, tall, front]) == [false, true, true]
}

// What the left, middle and right seats see of some stones that are spelled as in a link.
fn seen_in(words: Str) -> List<List<Bool>> {
  garden = spelling.read("g19-s1-g380-{words}") else panic("it's a garden")
  look_from_each_seat(garden.stones).map(sight => sight.is_seen)
}

// From the middle, the largest squares that show are about 0.05, 0.19, 0.33 and 0.28 degrees.
test "a stone that shows only a sliver is hidden" {
  words = each("T338-N15", "T288-L16", "T262-L186", "F237-L187")
  expect seen_in(words) == [[true, true], [true, false], [true, true]]
}

// These are about 0.79, 0.78 and 0.88 degrees.
test "a stone that shows a little more than half a degree is seen" {
  words = each("T288-L188", "T338-L39", "F237-L162")
  expect seen_in(words) == [[true, true], [true, true], [true, true]]
}

// Neither would hide the other, though one has to be painted on top.
test "stones that could overlap in a view are never just as far from its seat" (seat: Seat) {
  for a in 0..grid.cell_count {
    for b in 0..a {
      (here, there) = (grid.center_of(a), grid.center_of(b))
      if (here - there).length() > 160.0 { continue }
      expect (seat.distance_to(here) - seat.distance_to(there)).abs() > 0.000001
    }
  }
}

// How far above a stone's outline a line from the eye passes, in centimeters. It's negative if the
// line hits the stone. This follows the line over the ground, and uses no silhouettes.
fn clearance(seat: Seat, heading: F64, slope: F64, stone: Stone) -> F64 {
  toward = grid.center_of(stone.cell) - seat.position()
  direction = vec2(heading.sin(), -heading.cos())
  sideways = toward.cross(direction).atan2(toward.dot(direction)) * toward.length()
  point = vec2(sideways, 120.0 + slope * toward.length())
  corners = corners_of(stone.shape)

  var nearest = F64.infinity(), is_under = false
  for i in 1..corners.size {
    (a, edge) = (corners[i - 1], corners[i] - corners[i - 1])
    along = ((point - a).dot(edge) / edge.length_squared()).clamp(0.0, 1.0)
    nearest = min(nearest, (point - a - edge * along).length())
    if a.x <= point.x <= a.x + edge.x and edge.cross(point - a) < 0.0 { is_under = true }
  }

  if is_under { -nearest } else { nearest }
}

fn corners_of(shape: Shape) -> List<Point> {
  shape.outline().map(((x, y)) => vec2(F64((x - 50) * shape.width), F64(y * shape.height)) / 100.0)
}

// A stone's outline in degrees from the eye, worked out with no silhouettes.
fn outline_from(seat: Seat, stone: Stone) -> List<Point> {
  toward = grid.center_of(stone.cell) - seat.position()
  foot = vec2(toward.x.atan2(-toward.y), -120.0 / toward.length())
  corners_of(stone.shape).map(corner => (foot + corner / toward.length()) * (180.0 / pi))
}

fn verdict_from(seat: Seat, stone: Stone, stones: [Stone]) -> Bool? {
  distance = (grid.center_of(stone.cell) - seat.position()).length()
  nearer = stones.filter(it => (grid.center_of(it.cell) - seat.position()).length() < distance)
  squares.verdict_on(outline_from(seat, stone), nearer.map(it => outline_from(seat, it)))
}

test "the stones that are seen are those with room for half a degree past the nearer ones" {
  set_time_limit(120s)
  var rng = random.new(7), seen = 0, hidden = 0
  for _ in 0..40 {
    stones = samples.scattered(edit rng, 15).stones
    for sight in look_from_each_seat(stones) {
      for i, stone in stones {
        is_seen = verdict_from(sight.seat, stone, stones) else continue
        expect sight.is_seen[i] == is_seen
        if is_seen { seen += 1 } else { hidden += 1 }
      }
    }
  }

  expect hidden > 100 and seen + hidden > 1750
}

// The claims take silhouettes on trust, so this measures all that there can be, at nine bearings
// each.
test "a line along any silhouette's edge passes within a centimeter of its stone's outline" {
  set_time_limit(120s)
  for seat in Seat.all {
    for shape in Shape.all {
      for cell in 0..grid.cell_count {
        stone = Stone { shape, cell }
        found = silhouette_of(stone, seat)
        expect found.distance.is_near((grid.center_of(cell) - seat.position()).length(), 0.000001)
        expect (F64(found.tops.size) / 2000.0 * found.distance).is_near(F64(shape.width), 1.0)
        expect (F64(found.foot) / 2000.0 * found.distance).is_near(-120.0, 1.0)
        for part in 0..=8 {
          at = (found.tops.size - 1) * part / 8
          heading = (F64(found.left + at) + 0.5) / 2000.0
          expect clearance(seat, heading, F64(found.tops[at]) / 2000.0, stone).abs() < 1.0
        }
      }
    }
  }
}
