import random
import ../rules/garden { Garden }
import ../rules/samples { scattered }
import ../rules/sight { Seat }
import ../rules/stones { Shape }

fn Strip.holds(self, place: Point) -> Bool {
  @corner.x < place.x < @corner.x + @size.x and @corner.y < place.y < @corner.y + @size.y
}

fn expect_all_in_frame(stones: [Stone], seat: Seat) {
  viewpoint = camera.from_seat(seat, stones)
  large = Strip { corner: vec2(0.0, 0.0), size: vec2(frame_width, camera.frame_height) }
  small = strip_around(stones, viewpoint)
  expect (small.size.x / small.size.y).is_near(1440.0 / 390.0, 0.001)
  for place in stones.flat_map(stone => rocks.silhouette(stone, viewpoint)) {
    expect large.holds(place)
    expect small.holds(place)
  }
}

test "wherever a stone stands, all of it is in both views from each seat" (
  seat: Seat,
  shape: Shape,
) {
  for cell in 0..grid.cell_count {
    stone = Stone { shape, cell }
    if Garden().refusal_of(stone) is none { expect_all_in_frame([stone], seat) }
  }
}

test "all of a full garden's stones are in both views from each seat" (seed: u64, seat: Seat) {
  var rng = random.new(seed)
  expect_all_in_frame(scattered(edit rng, 15).stones, seat)
}

test "the small view doesn't shrink a garden that fits in it" (seat: Seat) {
  stones = [Stone { shape: :tall, cell: grid.cell_at(12, 8) }]
  expect strip_around(stones, camera.from_seat(seat, stones)).size == vec2(1440.0, 390.0)
}
