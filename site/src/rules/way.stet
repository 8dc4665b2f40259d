// The gardener never steps on a finished cell, so a way is smoothed for him to whatever is left.
import ./flood { Flood, Link, is_walk }
import ./garden { Garden }
import ./grid { Cell, gate }

// Whether a walk goes from the gate on gravel and slabs, and keeps off the finished cells.
pub spec fn is_clear(walk: [Cell], garden: Garden, finished: Set<Cell>) -> Bool {
  walk.first() == gate
    and is_walk(walk)
    and every cell in walk { garden.is_walkable(cell) and not finished.has(cell) }
}

pub spec fn is_joined(cell: Cell, garden: Garden, finished: Set<Cell>) -> Bool {
  any walk: List<Cell> { is_clear(walk, garden, finished) and walk.last() == cell }
}

// Only moss and stones can put a cell out of reach.
pub spec fn is_in_reach(cell: Cell, garden: Garden) -> Bool { is_joined(cell, garden, Set<Cell>()) }

// Whether his own cell is joined to the gate, and so is all the unraked gravel that's in reach.
pub spec fn is_all_joined(here: Cell, garden: Garden, finished: Set<Cell>) -> Bool {
  is_joined(here, garden, finished) and every cell: Cell {
    if garden.shows(cell, :gravel) and is_in_reach(cell, garden) {
      finished.has(cell) or is_joined(cell, garden, finished)
    }
  }
}

pub fn in_reach(garden: Garden) -> Set<Cell> {
  claim every cell: Cell { result.has(cell) == is_in_reach(cell, garden) }

  joined_to_gate(garden, Set<Cell>())
}

fn joined_to_gate(garden: Garden, finished: Set<Cell>) -> Set<Cell> {
  proved require not finished.has(gate)
  claim every cell: Cell { result.has(cell) == is_joined(cell, garden, finished) }

  Set.of(flood.spread(open_cells(garden, finished), gate).cells())
}

// Where he may step.
pub fn open_cells(garden: Garden, finished: Set<Cell>) -> Set<Cell> {
  claim every cell: Cell {
    result.has(cell) == (garden.is_walkable(cell) and not finished.has(cell))
  }

  grid.cells_where(cell => garden.is_walkable(cell) and not finished.has(cell))
}

// Takes cells out of `finished` until all is joined, each time the fewest that join anything more.
pub fn smooth(edit finished: Set<Cell>, garden: Garden, here: Cell) {
  proved require is_in_reach(here, garden) and not finished.has(gate)
  claim is_all_joined(here, garden, finished)
  claim every cell in finished { (old finished).has(cell) }

  // None of his work is lost to a way that he doesn't need.
  claim if is_all_joined(here, garden, old finished) { identical(finished, old finished) }
  claim terminates

  reach = in_reach(garden)
  loop {
    decreases finished.size

    joined = joined_to_gate(garden, finished)
    left_out = reach.filter(cell => {
      not joined.has(cell)
        and (cell == here or (not finished.has(cell) and garden.shows(cell, :gravel)))
    })

    if left_out.is_empty() { return }
    for cell in cheapest_walk(garden, finished, left_out) { finished.swap_remove(cell) }
  }
}

// The walk back to the gate from one of the goals that crosses the fewest finished cells. This is
// Dijkstra's search, and `costs` has that number for each cell in the flood's order.
fn cheapest_walk(garden: Garden, finished: Set<Cell>, goals: Set<Cell>) -> List<Cell> {
  proved require any goal in goals { is_in_reach(goal, garden) }

  var search = Flood(open_cells(garden, Set<Cell>()), gate)
  var costs: List<Int> = [0]
  while not goals.has(search.newest()) {
    decreases search.unreached.size

    choice = cheapest_link(search.frontier, costs)
    link = search.frontier[choice]
    costs.push(costs[link.parent] + if finished.has(link.cell) { 1 } else { 0 })
    search.advance(choice)
  }

  search.way_back()
}

// A cell costs the same from any side, so the links are compared by the cells that they come from.
fn cheapest_link(frontier: [Link], costs: [Int]) -> Size {
  proved require frontier.size > 0 and every link in frontier { link.parent < costs.size }
  claim result < frontier.size

  var best: Size = 0
  for i, link in frontier {
    if costs[link.parent] < costs[frontier[best].parent] { best = i }
  }

  best
}
