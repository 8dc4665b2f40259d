import ./samples { garden_of, solution_of }

test "each request can be met" (request: Request) {
  expect request.is_met(survey(garden_of(solution_of(request))))
}

test "an empty courtyard meets no request" (request: Request) {
  expect not request.is_met(survey(Garden()))
}

test "a garden for one request meets no other" {
  for request in Request.all {
    found = survey(garden_of(solution_of(request)))
    expect Request.all.filter(other => other.is_met(found)) == [request]
  }
}

test "a stone that only two seats miss is no secret" {
  sights = [
    Sight { seat: :left, is_seen: [false, true] },
    Sight { seat: :middle, is_seen: [false, false] },
    Sight { seat: :right, is_seen: [true, false] },
  ]

  expect not Request.secret.is_met(Survey { stone_count: 2, island_count: 2, sights })
}
