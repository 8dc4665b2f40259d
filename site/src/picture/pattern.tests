import ../rules/samples { garden_of }

test "an empty courtyard has only straight furrows" {
  pattern = Pattern.of(Garden())
  expect pattern.rings().is_empty() and pattern.furrows().size == 48
  expect pattern.furrows().all(line => line.all(point => point.y.is_near(line[0].y, 0.001)))
}

test "a stone has six round rings, and the furrows keep outside them" {
  pattern = Pattern.of(garden_of([(:low, 12, 8)]))
  center = grid.center_of(grid.cell_at(12, 8))
  expect pattern.rings().size == 6
  for i, ring in pattern.rings() {
    expect ring.all(point => (point - center).length().is_near(27.0 + F64(i) * 14.33, 1.0))
  }

  expect pattern.furrows().all(line => line.all(point => (point - center).length() > 104.0))
}

test "stones that touch share their rings, and distant ones have their own" {
  expect Pattern.of(garden_of([(:low, 12, 8), (:low, 13, 8)])).rings().size == 6
  expect Pattern.of(garden_of([(:low, 5, 8), (:low, 18, 8)])).rings().size == 12
}
