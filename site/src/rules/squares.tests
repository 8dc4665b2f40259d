// A slow model of the rule for what's seen, on polygons that are in degrees, with y pointing up.
import ./grid { Point }

// The model looks down upright lines that are this far apart.
const spacing = 0.02

data Span { low: F64, high: F64 }

// Whether a shape shows past the nearer ones. It's none if that may go either way, which is when
// the largest square is within a tenth of a degree of half a degree, less the model's own error.
pub fn verdict_on(shape: [Point], nearer: [List<Point>]) -> Bool? {
  if has_room_for(0.6 - spacing, shape, nearer) { return true }
  if has_room_for(0.4 + spacing, shape, nearer) { none } else { false }
}

// It tries squares that hang from the shape's top, and squares that stand on its foot.
fn has_room_for(side: F64, shape: [Point], nearer: [List<Point>]) -> Bool {
  (left, right) = reach_of(shape)
  in_front = nearer.filter(other => reach_of(other).0 < right and reach_of(other).1 > left)
  count = (side / spacing).round().to_int_clamped() + 1
  var own = List<Span>(), covered = List<List<Span>>()
  loop {
    x = left + (F64(own.size) + 0.5) * spacing
    own.push(span_of(shape, x) else return false)
    covered.push(in_front.filter_map(other => span_of(other, x)))
    if own.size < count { continue }

    start = own.size - count
    foot = own[start..].map(span => span.low).max() else panic("a square has lines")
    top = own[start..].map(span => span.high).min() else panic("a square has lines")
    if top - foot < side { continue }
    for low in [top - side, foot] {
      if covered[start..].all(spans => spans.all(it => it.high <= low or it.low >= low + side)) {
        return true
      }
    }
  }
}

fn reach_of(shape: [Point]) -> (F64, F64) {
  across = shape.map(corner => corner.x).sorted()
  (across[0], across[across.size - 1])
}

// Where an upright line enters a shape and leaves it.
fn span_of(shape: [Point], x: F64) -> Span? {
  var low = F64.infinity(), high = -F64.infinity()
  for i, a in shape {
    b = shape[(i + 1) % shape.size]
    if (a.x <= x) == (b.x <= x) { continue }
    y = a.y + (b.y - a.y) * (x - a.x) / (b.x - a.x)
    low = min(low, y)
    high = max(high, y)
  }

  if low <= high { Span { low, high } } else { none }
}
