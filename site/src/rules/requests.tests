import ./grid
import ./samples { garden_of, solution_of }
import ./spelling

test "each request can be met" (request: Request) {
  expect request.is_met(survey(garden_of(solution_of(request))))
}

test "five low stones in a row are the open hand, and a mountain still hides three cubs" {
  hand = spelling.read("g19-s1-g380-L210-L211-L212-L213-L214") else panic("it's a garden")
  expect Request.open_hand.is_met(survey(hand))
  mother = survey(spelling.read("g19-s1-g380-M364-L43-L166-L265") else panic("it's a garden"))
  expect Request.mother.is_met(mother) and mother.sights.map(it => it.seen_count()) == [4, 1, 4]
}

test "an empty courtyard meets no request" (request: Request) {
  expect not request.is_met(survey(Garden()))
}

test "a garden for one request meets no other" {
  for request in Request.all {
    found = survey(garden_of(solution_of(request)))
    expect Request.all.filter(other => other.is_met(found)) == [request]
  }
}

test "a stone that only two seats miss is no secret" {
  sights = [
    Sight { seat: :left, is_seen: [false, true] },
    Sight { seat: :middle, is_seen: [false, false] },
    Sight { seat: :right, is_seen: [true, false] },
  ]

  expect not Request.secret.is_met(Survey { stone_count: 2, stones_by_island: [1, 1], sights })
}

// The figures are the stones, the islands, and how many stones each seat sees, from left to right.
fn survey_of(figures: [Int]) -> Survey {
  sights = Seat.all.map(seat => Sight {
    seat,
    is_seen: List.filled_by(figures[0], i => i < figures[2 + Int(seat)]),
  })

  stones_by_island =
    List.filled_by(figures[1], i => if i == 0 { figures[0] - figures[1] + 1 } else { 1 })
  Survey { stone_count: figures[0], stones_by_island, sights }
}

test "a request is refused when just one of its figures is out by one" {
  for (request, figures) in [
    (Request.seven_stones, [7, 3, 6, 6, 6]),
    (Request.open_hand, [5, 1, 5, 5, 5]),
    (Request.leaving, [5, 3, 5, 4, 3]),
    (Request.mother, [4, 3, 4, 1, 4]),
    (Request.ryoanji, [15, 5, 14, 14, 14]),
  ] {
    expect request.is_met(survey_of(figures))
    for at in 0..5 {
      for error in [-1, 1] {
        var near = copy figures
        near[at] += error

        // No seat can see more stones than there are.
        if near[2..].any(seen => seen > near[0]) { continue }
        is_free = at == 1 and request is not :open_hand | :ryoanji
        found = survey_of(near)
        expect request.is_met(found) == is_free
        expect request.conditions(found).count(it => not it.is_met()) == if is_free { 0 } else { 1 }
      }
    }
  }
}

test "the poet wants one secret, and not two" {
  expect Request.secret.is_met(survey_of([4, 4, 1, 3, 2]))
  expect not Request.secret.is_met(survey_of([4, 4, 1, 2, 2]))
}

test "a stepping slab that's far from the stones doesn't spoil the open hand" {
  var garden = garden_of(solution_of(:open_hand))
  garden.lay(grid.cell_at(19, 1), :slab)
  expect Request.open_hand.is_met(survey(garden))
}

test "fifteen stones on four islands aren't Ryōan-ji, even with a tuft of moss for a fifth" {
  var garden = garden_of(solution_of(:ryoanji))
  garden.lay(grid.cell_at(17, 11), :moss)
  expect islands.islands_of(garden).size == 4
  garden.lay(grid.cell_at(0, 0), :moss)
  expect not Request.ryoanji.is_met(survey(garden))
}
