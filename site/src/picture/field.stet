// A number for every point of the courtyard, and the contour lines along which it's constant.
import vectors { vec2 }
import ../rules/grid { Point }

// The samples are this far apart, and go a little way beyond the walls.
const pitch = 8.0
const margin = 2
const across = (grid.width / pitch).to_int_clamped() + 2 * margin + 2
const down = (grid.depth / pitch).to_int_clamped() + 2 * margin + 2

pub type Field { values: List<F64> }

pub fn Field.filled(value: F64) -> Field { Field { values: List.filled(across * down, value) } }

fn point_of(sample: Int) -> Point {
  vec2(F64(sample % across - margin) * pitch, F64(sample / across - margin) * pitch)
}

// Adds `amount` of its offset from the center to each point within reach. The outermost samples
// are left alone, so that a contour around the center always closes.
pub fn Field.add_around(edit self, center: Point, reach: F64, amount: fn(F64, F64) -> F64) {
  for row in index_of(center.y - reach, down)..=index_of(center.y + reach, down) {
    dy = F64(row - margin) * pitch - center.y
    for column in index_of(center.x - reach, across)..=index_of(center.x + reach, across) {
      @values[row * across + column] += amount(F64(column - margin) * pitch - center.x, dy)
    }
  }
}

fn index_of(length: F64, count: Int) -> Int {
  (length / pitch + F64(margin)).round().to_int_clamped(1, count - 2)
}

pub fn Field.map(self, f: fn(Point, F64) -> F64) -> Field {
  Field { values: List.filled_by(@values.size, i => f(point_of(i), @values[i])) }
}

pub fn Field.combine(self, other: Field, f: fn(F64, F64) -> F64) -> Field {
  Field { values: List.filled_by(@values.size, i => f(@values[i], other.values[i])) }
}

// The value between the samples.
pub fn Field.at(self, point: Point) -> F64 {
  x = (point.x / pitch + F64(margin)).clamp(0.0, F64(across) - 1.001)
  y = (point.y / pitch + F64(margin)).clamp(0.0, F64(down) - 1.001)
  corner = y.floor().to_int_clamped() * across + x.floor().to_int_clamped()
  back = mix(@values[corner], @values[corner + 1], x - x.floor())
  front = mix(@values[corner + across], @values[corner + across + 1], x - x.floor())
  mix(back, front, y - y.floor())
}

pub fn mix(from: F64, to: F64, share: F64) -> F64 { from + (to - from) * share }

// The contours at `count` levels, evenly spaced from `first`. A closed one ends where it began.
pub fn Field.contours(self, first: F64, count: Int = 1, spacing: F64 = 1.0) -> List<List<Point>> {
  var lines = List<List<Point>>()
  for level in take @contours_by_level(first, count, spacing) { lines.append(level) }
  lines
}

// This is the method of marching squares.
pub fn Field.contours_by_level(
  self,
  first: F64,
  count: Int,
  spacing: F64,
) -> List<List<List<Point>>> {
  // Each sample's band is the number of levels that it's at or above.
  bands = @values.map(it => ((it - first) / spacing + 1.0).floor().to_int_clamped(0, count))
  var links = List.filled(count, Map<Int, Int>())
  for row in 0..down - 1 {
    for corner in row * across..(row + 1) * across - 1 {
      (a, b) = (bands[corner], bands[corner + 1])
      (c, d) = (bands[corner + across + 1], bands[corner + across])
      for level in min(min(a, b), min(c, d))..max(max(a, b), max(c, d)) {
        link_edges(edit links[level], corner, [a > level, b > level, c > level, d > level])
      }
    }
  }

  List.filled_by(count, level => {
    height = first + F64(level) * spacing
    chains(edit links[level]).map(chain => chain.map(edge => @crossing(edge, height)))
  })
}

// Each sample has two edges: an even one to its right, and an odd one to its front. Going
// clockwise round a square, this links each edge that climbs to the next one that falls.
fn link_edges(edit links: Map<Int, Int>, corner: Int, is_high: [Bool; 4]) {
  edges = [2 * corner, 2 * (corner + 1) + 1, 2 * (corner + across), 2 * corner + 1]
  for climb in 0..4 {
    if is_high[climb] or not is_high[(climb + 1) % 4] { continue }
    var fall = climb + 1
    while is_high[(fall + 1) % 4] { fall += 1 }
    links[edges[climb]] = edges[fall % 4]
  }
}

// Follows the links until they're used up. Lines that have ends go first, so that none is begun
// in its middle.
fn chains(edit links: Map<Int, Int>) -> List<List<Int>> {
  led_to = Set.of(links.values())
  var found = List<List<Int>>()
  for start in links.keys().filter(edge => not led_to.has(edge)) + links.keys() {
    if not links.has(start) { continue }
    var chain: List<Int> = [start]
    while links.swap_remove(chain[chain.size - 1]) is some(next) { chain.push(next) }
    found.push(chain)
  }

  found
}

fn Field.crossing(self, edge: Int, level: F64) -> Point {
  from = edge / 2
  to = from + if edge % 2 == 0 { 1 } else { across }
  point_of(from).mix(point_of(to), (level - @values[from]) / (@values[to] - @values[from]))
}

// The parts of a line on which the field is at least some level.
pub fn Field.parts_above(self, level: F64, line: [Point]) -> List<List<Point>> {
  heights = line.map(point => @at(point) - level)
  var parts = List<List<Point>>(), part = List<Point>()
  for i, point in line {
    if i > 0 and (heights[i - 1] >= 0.0) != (heights[i] >= 0.0) {
      part.push(line[i - 1].mix(point, heights[i - 1] / (heights[i - 1] - heights[i])))
      if heights[i] < 0.0 { parts.push(replace(edit part, [])) }
    }

    if heights[i] >= 0.0 { part.push(point) }
  }

  if part.size > 1 { parts.push(part) }
  parts
}
