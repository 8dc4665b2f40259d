// The gardener never steps on a finished cell, so a way is smoothed for him to whatever is left.
import ./flood { Flood, Link, is_walk }
import ./garden { Garden }
import ./grid { Cell, gate }

// He may step on gravel and slabs, but not on a finished cell.
pub spec fn may_step_on(cell: Cell, garden: Garden, finished: Set<Cell>) -> Bool {
  garden.is_walkable(cell) and not finished.has(cell)
}

pub spec fn is_where_he_may_step(open: Set<Cell>, garden: Garden, finished: Set<Cell>) -> Bool {
  every cell: Cell { open.has(cell) == may_step_on(cell, garden, finished) }
}

// Whether a walk goes from the gate, and only where he may step.
pub spec fn is_clear(walk: [Cell], garden: Garden, finished: Set<Cell>) -> Bool {
  walk.first() == gate
    and is_walk(walk)
    and every cell in walk { may_step_on(cell, garden, finished) }
}

// A List has a greatest size, and one of these has none.
spec data Walk { cells: List<Cell> }

pub spec fn is_joined(cell: Cell, garden: Garden, finished: Set<Cell>) -> Bool {
  any walk: Walk {
    is_clear(walk.cells, garden, finished) and walk.cells.last() == cell
  }
}

// Whether a cell would still be joined if the marked ones were finished too.
pub spec fn is_joined_round(
  cell: Cell,
  garden: Garden,
  finished: Set<Cell>,
  marked: Set<Cell>,
) -> Bool {
  any walk: Walk {
    is_clear(walk.cells, garden, finished)
      and walk.cells.last() == cell
      and avoids(walk.cells, marked)
  }
}

spec fn avoids(walk: [Cell], marked: Set<Cell>) -> Bool {
  every cell in walk { not marked.has(cell) }
}

// Only moss and stones can put a cell out of reach.
pub spec fn is_in_reach(cell: Cell, garden: Garden) -> Bool { is_joined(cell, garden, Set<Cell>()) }

// Whether his own cell is joined to the gate, and so is all the unraked gravel that's in reach.
pub spec fn is_all_joined(here: Cell, garden: Garden, finished: Set<Cell>) -> Bool {
  is_joined(here, garden, finished) and every cell: Cell {
    if garden.shows(cell, :gravel) and is_in_reach(cell, garden) {
      finished.has(cell) or is_joined(cell, garden, finished)
    }
  }
}

pub fn in_reach(garden: Garden) -> Set<Cell> {
  claim every cell: Cell { result.has(cell) == is_in_reach(cell, garden) }

  joined_to_gate(garden, Set<Cell>())
}

fn joined_to_gate(garden: Garden, finished: Set<Cell>) -> Set<Cell> {
  proved require not finished.has(gate)
  claim every cell: Cell { result.has(cell) == is_joined(cell, garden, finished) }

  open = open_cells(garden, finished)
  search = flood.spread(open, gate)
  proof holds_all_joined(search, open, garden, finished)
  prove every i, link in search.order { is_joined(link.cell, garden, finished) } by {
    holds_only_joined(search, open, garden, finished, i)
  }

  Set.of(search.cells())
}

pub fn open_cells(garden: Garden, finished: Set<Cell>) -> Set<Cell> {
  claim is_where_he_may_step(result, garden, finished)

  grid.cells_where(cell => garden.is_walkable(cell) and not finished.has(cell))
}

// Takes cells out of `finished` until all is joined, each time the fewest that join anything more.
pub fn smooth(edit finished: Set<Cell>, garden: Garden, here: Cell) {
  proved require is_in_reach(here, garden) and not finished.has(gate)
  claim is_all_joined(here, garden, finished)
  claim every cell in finished { (old finished).has(cell) }

  // None of his work is lost to a way that he doesn't need.
  claim if is_all_joined(here, garden, old finished) { identical(finished, old finished) }
  claim terminates

  reach = in_reach(garden)
  loop {
    decreases finished.size

    joined = joined_to_gate(garden, finished)
    left_out = reach.filter(cell => {
      not joined.has(cell)
        and (cell == here or (not finished.has(cell) and garden.shows(cell, :gravel)))
    })

    if left_out.is_empty() { return }
    walk = cheapest_walk(garden, finished, left_out)

    // Its goal wasn't joined, so it has to cross a finished cell.
    proof joins_by_walking_back(walk, garden, finished)
    take_out(edit finished, walk)
  }
}

fn take_out(edit finished: Set<Cell>, walk: [Cell]) {
  claim every cell in finished { (old finished).has(cell) }
  claim if any cell in walk { (old finished).has(cell) } { finished.size < (old finished).size }

  for at, cell in walk {
    invariant finished.size < (old finished).size
      or (identical(finished, old finished)
        and every passed in walk[..at] { not finished.has(passed) })

    finished.swap_remove(cell)
  }
}

// The walk back to the gate from one of the goals that crosses the fewest finished cells. This is
// Dijkstra's search, and `costs` has that number for each cell in the flood's order.
fn cheapest_walk(garden: Garden, finished: Set<Cell>, goals: Set<Cell>) -> List<Cell> {
  proved require any goal in goals { is_in_reach(goal, garden) }
  claim result.last() == gate and goals.has(result[0])
  claim is_walk(result) and every cell in result { garden.is_walkable(cell) }

  open = open_cells(garden, Set<Cell>())
  var search = Flood(open, gate)
  var costs: List<Int> = [0]
  while not goals.has(search.newest()) {
    invariant search.spreads(open, gate) and costs.size == search.order.size
    invariant every i, cost in costs { 0 <= cost <= i }
    invariant every i in 0..search.order.size - 1 { not goals.has(search.order[i].cell) }
    decreases search.unreached.size

    prove not search.is_done() by { holds_all_joined(search, open, garden, Set<Cell>()) }
    choice = cheapest_link(search.frontier, costs)
    link = search.frontier[choice]
    costs.push(costs[link.parent] + if finished.has(link.cell) { 1 } else { 0 })
    search.advance(choice)
  }

  search.walk_back()
}

// A cell costs the same from any side, so the links are compared by the cells that they come from.
fn cheapest_link(frontier: [Link], costs: [Int]) -> Size {
  proved require frontier.size > 0 and every link in frontier { link.parent < costs.size }
  claim result < frontier.size

  var best: Size = 0
  for i, link in frontier {
    if costs[link.parent] < costs[frontier[best].parent] { best = i }
  }

  best
}

proof fn joins_by(walk: Walk, garden: Garden, finished: Set<Cell>) {
  require is_clear(walk.cells, garden, finished)
  claim is_joined(walk.cells[walk.cells.size - 1], garden, finished)
}

pub proof fn gate_is_joined(garden: Garden, finished: Set<Cell>) {
  require not finished.has(gate)
  claim is_joined(gate, garden, finished)

  joins_by(Walk { cells: [gate] }, garden, finished)
}

pub proof fn joins_neighbor(from: Cell, to: Cell, garden: Garden, finished: Set<Cell>) {
  require grid.touches(from, to) and may_step_on(to, garden, finished)
  claim if is_joined(from, garden, finished) { is_joined(to, garden, finished) }

  prove every walk: Walk {
    if is_clear(walk.cells, garden, finished) and walk.cells.last() == from {
      is_joined(to, garden, finished)
    }
  } by {
    joins_by(Walk { cells: walk.cells + [to] }, garden, finished)
  }
}

proof fn joins_by_walking_back(walk: [Cell], garden: Garden, finished: Set<Cell>) {
  require walk.last() == gate and is_walk(walk) and every cell in walk { garden.is_walkable(cell) }
  claim is_joined(walk[0], garden, finished) or any cell in walk { finished.has(cell) }

  // The gate is joined, and each cell before it is joined by the next.
  if finished.has(walk[0]) { return }
  if walk.size == 1 {
    gate_is_joined(garden, finished)
  } else {
    joins_by_walking_back(walk[1..], garden, finished)
    joins_neighbor(walk[1], walk[0], garden, finished)
  }
}

// Whether a flood goes from the gate over just the cells where he may step.
pub spec fn is_search(search: Flood, open: Set<Cell>, garden: Garden, finished: Set<Cell>) -> Bool {
  search.spreads(open, gate) and is_where_he_may_step(open, garden, finished)
}

proof fn holds_only_joined(
  search: Flood,
  open: Set<Cell>,
  garden: Garden,
  finished: Set<Cell>,
  at: Size,
) {
  require is_search(search, open, garden, finished) and at < search.order.size
  claim is_joined(search.order[at].cell, garden, finished)
  decreases at

  link = search.order[at]
  if at == 0 {
    gate_is_joined(garden, finished)
  } else {
    holds_only_joined(search, open, garden, finished, link.parent)
    joins_neighbor(search.order[link.parent].cell, link.cell, garden, finished)
  }
}

pub proof fn holds_all_joined(search: Flood, open: Set<Cell>, garden: Garden, finished: Set<Cell>) {
  require is_search(search, open, garden, finished)
  claim every cell: Cell {
    if search.is_done() and is_joined(cell, garden, finished) {
      any link in search.order { link.cell == cell }
    }
  }

  // A joined cell is the end of a clear walk, and the flood follows every one of those.
  prove every walk: Walk {
    if search.is_done() and is_clear(walk.cells, garden, finished) {
      any link in search.order { link.cell == walk.cells[walk.cells.size - 1] }
    }
  } by {
    flood.holds_every_walk(search, open, walk.cells)
  }
}

// Once a flood has only marked cells to go on to, it holds all that's joined without them.
pub proof fn holds_all_round(
  search: Flood,
  open: Set<Cell>,
  garden: Garden,
  finished: Set<Cell>,
  marked: Set<Cell>,
) {
  require is_search(search, open, garden, finished)

  spec is_stopped = every link in search.frontier { marked.has(link.cell) }
  claim every cell in search.unreached {
    if is_stopped { not is_joined_round(cell, garden, finished, marked) }
  }

  prove every walk: Walk {
    if is_stopped and is_clear(walk.cells, garden, finished) and avoids(walk.cells, marked) {
      any link in search.order { link.cell == walk.cells[walk.cells.size - 1] }
    }
  } by {
    flood.holds_every_walk(search, open, walk.cells)
  }
}
