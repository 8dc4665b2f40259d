import ../rules/samples { garden_of, scattered }
import ../rules/sight

// Whether some place just inside a stone's top edge isn't painted over by a nearer stone.
fn shows_in_picture(stone: Stone, stones: [Stone], viewpoint: Camera) -> Bool {
  painted = farthest_first(stones, viewpoint)
  nearer = painted[(painted.find(stone) else 0) + 1..].map(it => silhouette(it, viewpoint))
  edge = silhouette(stone, viewpoint)
  any i in 1..stone.shape.outline().size {
    any part in 0..40 {
      not nearer.any(other => encloses(other, edge[i - 1].mix(edge[i], (F64(part) + 0.5) / 40.0)))
    }
  }
}

test "the view from a seat shows the stones that are counted, and has them all in the frame" {
  set_time_limit(120s)
  var rng = random.new(21), hidden = 0
  for _ in 0..12 {
    stones = scattered(edit rng, 15).stones
    for view in sight.look_from_each_seat(stones) {
      viewpoint = camera.from_seat(view.seat, stones)
      hidden += stones.size - view.seen_count()
      for i, stone in stones {
        expect shows_in_picture(stone, stones, viewpoint) == view.is_seen[i]
        expect silhouette(stone, viewpoint).all(place => 0.0 < place.x < camera.frame_width)
      }
    }
  }

  expect hidden > 20
}

test "the nearer of two stones is painted last, however close they are" (seat: sight.Seat) {
  viewpoint = camera.from_seat(seat, [])
  everywhere = List.filled_by(grid.cell_count, cell => Stone { shape: :low, cell })
  distances =
    farthest_first(everywhere, viewpoint).map(it => seat.distance_to(grid.center_of(it.cell)))
  for i in 1..distances.size { expect distances[i - 1] >= distances[i] }
}

test "a press finds the stone that's painted in front" {
  stones = garden_of([(:tall, 12, 8), (:tall, 12, 6)]).stones
  behind = grid.center_of(stones[1].cell)
  expect stone_at(stones, Camera.overhead.project(behind)) == stones[0]
  expect stone_at(stones, Camera.overhead.project(behind, height: 100.0)) == stones[1]
  expect stone_at(stones, Camera.overhead.project(behind, height: 140.0)) is none
}
