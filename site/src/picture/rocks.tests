import ../rules/samples { garden_of, scattered }
import ../rules/sight
import ../rules/squares

// Whether there's room for half a degree in the part of a stone that no nearer one is painted over.
fn shows_in_picture(stone: Stone, stones: [Stone], viewpoint: Camera) -> Bool? {
  :seated(outlook) = viewpoint else panic("it's the view from a seat")
  to_degrees = vec2(1.0, -1.0) * (180.0 / pi / outlook.zoom)
  painted = farthest_first(stones, viewpoint)
  edges = painted[painted.find(stone) else 0..].map(
    it => silhouette(it, viewpoint).map(place => place.times(to_degrees))
  )
  squares.verdict_on(edges[0], edges[1..])
}

test "the view from a seat shows the stones that are counted, and has them all in the frame" {
  set_time_limit(120s)
  var rng = random.new(21), hidden = 0
  for _ in 0..12 {
    stones = scattered(edit rng, 15).stones
    for view in sight.look_from_each_seat(stones) {
      viewpoint = camera.from_seat(view.seat, stones)
      hidden += stones.size - view.seen_count()
      for i, stone in stones {
        if shows_in_picture(stone, stones, viewpoint) is some(shows) {
          expect view.is_seen[i] == shows
        }

        expect silhouette(stone, viewpoint).all(place => 0.0 < place.x < camera.frame_width)
      }
    }
  }

  expect hidden > 20
}

// Few stones in a scattered garden are nearly hidden, so these are put in line with the seat.
test "a stone that's partly hidden is counted just when enough of it is painted" (
  seat: sight.Seat,
) {
  set_time_limit(120s)
  var rng = random.new(Int(seat)), seen = 0, hidden = 0
  for _ in 0..150 {
    stones = samples.lined_up(edit rng, seat, 5).stones
    view = sight.look(stones, seat)
    for i, stone in stones {
      is_seen = shows_in_picture(stone, stones, camera.from_seat(seat, stones)) else continue
      expect view.is_seen[i] == is_seen
      if is_seen { seen += 1 } else { hidden += 1 }
    }
  }

  expect hidden > 100 and seen + hidden > 700
}

test "the nearer of two stones is painted last, however close they are" (seat: sight.Seat) {
  viewpoint = camera.from_seat(seat, [])
  everywhere = List.filled_by(grid.cell_count, cell => Stone { shape: :low, cell })
  distances =
    farthest_first(everywhere, viewpoint).map(it => seat.distance_to(grid.center_of(it.cell)))
  for i in 1..distances.size { expect distances[i - 1] >= distances[i] }
}

test "a press finds the stone that's painted in front" {
  stones = garden_of([(:tall, 12, 8), (:tall, 12, 6)]).stones
  behind = grid.center_of(stones[1].cell)
  expect stone_at(stones, Camera.overhead.project(behind)) == stones[0]
  expect stone_at(stones, Camera.overhead.project(behind, height: 100.0)) == stones[1]
  expect stone_at(stones, Camera.overhead.project(behind, height: 140.0)) is none
}
