import ../rules/garden { Cover }
import ../rules/samples { garden_of }

test "an empty courtyard has only straight furrows" {
  pattern = Pattern.of(Garden())
  expect pattern.rings().is_empty() and pattern.furrows().size == 48
  expect pattern.furrows().all(line => line.all(point => point.y.is_near(line[0].y, 0.001)))
}

test "a stone has six round rings, and the furrows keep outside them" {
  pattern = Pattern.of(garden_of([(:low, 12, 8)]))
  center = grid.center_of(grid.cell_at(12, 8))
  expect pattern.rings().size == 6
  for i, ring in pattern.rings() {
    expect ring.all(point => (point - center).length().is_near(27.0 + F64(i) * 14.33, 1.0))
  }

  expect pattern.furrows().all(line => line.all(point => (point - center).length() > 104.0))
}

test "stones that touch share their rings, and distant ones have their own" {
  expect Pattern.of(garden_of([(:low, 12, 8), (:low, 13, 8)])).rings().size == 6
  expect Pattern.of(garden_of([(:low, 5, 8), (:low, 18, 8)])).rings().size == 12
}

test "moss has six rings as a stone does, and a slab has three" {
  for (cover, count) in [(Cover.moss, 6), (Cover.slab, 3)] {
    var garden = Garden()
    garden.lay(grid.cell_at(12, 8), cover)

    // A ring that's within 22 of the center lies under the slab.
    center = grid.center_of(grid.cell_at(12, 8))
    expect Pattern.of(garden).rings().count(ring => (ring[0] - center).length() > 22.0) == count
  }
}

test "furrows bend outward to pass a stone, and are straight again far from it" {
  center = grid.center_of(grid.cell_at(12, 8))
  passing = Pattern.of(garden_of([(:low, 12, 8)]))
      .furrows()
      .filter(line => line.any(it => it.x < 10.0) and line.any(it => it.x > grid.width - 10.0))
      .min_by(line => (line[0].y - center.y).abs())
    else panic("some furrows cross the courtyard")
  straight = (passing[0].y - center.y).abs()
  for point in passing {
    (along, aside) = ((point.x - center.x).abs(), (point.y - center.y).abs())
    if along < 20.0 { expect aside > straight + 10.0 }
    if along > 300.0 { expect aside.is_near(straight, 0.01) }
  }
}
