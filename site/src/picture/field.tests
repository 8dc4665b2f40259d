const middle = vec2(401.0, 303.0)

fn cone() -> Field {
  Field.filled(0.0).map((point, _) => (point - middle).length())
}

test "a cone's contours are closed circles" {
  lines = cone().contours(50.0, count: 3, spacing: 20.0)
  expect lines.size == 3
  for i, line in lines {
    expect line.first() == line.last() and line.size > 40
    expect line.all(point => (point - middle).length().is_near(50.0 + 20.0 * F64(i), 0.3))
  }
}

test "a slope's contour is one line from wall to wall" {
  [line] = Field.filled(0.0).map((point, _) => point.y).contours(100.0) else panic("one line")
  expect line.all(point => point.y.is_near(100.0, 0.001))
  expect line.any(point => point.x < 0.0) and line.any(point => point.x > grid.width)
}

test "a line is cut where it crosses a level" {
  parts = cone().parts_above(50.0, List.filled_by(100, i => vec2(F64(i) * 8.0, middle.y)))
  ends = parts.map(part => (part[0].x.round(), part[part.size - 1].x.round()))
  expect ends == [(0.0, 351.0), (451.0, 792.0)]
}
