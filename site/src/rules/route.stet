// The gardener's route, from wherever he stands to the gate.
//
// A flood from the gate puts the cells in an order in which each touches an earlier one. He rakes
// them from the last to the first. So whatever is left is always joined to the gate, and he can
// never rake himself into a corner. The flood puts off the cells that he's called to for as long as
// it can, so he rakes them as soon as he can.
import ./flood { Flood, is_walk }
import ./garden { Garden }
import ./grid { Cell, gate, touches }
import ./lanes
import ./urgency { urgency_of }
import ./way

// One pace to a neighboring cell. If he's raking, it finishes the cell that he leaves.
pub data Step { from: Cell, to: Cell, is_raking: Bool }

// `kept` has the cells that are finished before he sets out, and `marked` those that he's called
// to.
pub fn plan(
  garden: Garden,
  start: Cell = gate,
  kept: Set<Cell> = Set<Cell>(),
  marked: Set<Cell> = Set<Cell>(),
) -> List<Step> {
  proved require way.is_all_joined(start, garden, kept) and not marked.has(gate)

  // He goes from where he stands to the gate a cell at a time, on gravel and slabs.
  claim leads(result, start, gate) and keeps_to(result, garden)
  claim never_treads_on_finished(result) and keeps_off(result, kept)
  claim rakes_all_in_reach(result, garden, kept)
  claim puts_first(result, marked, garden, kept)

  // He always finds such a route.
  claim terminates
  claim never panics

  open = way.open_cells(garden, kept)
  reach = spread_along_lanes(garden, open, kept, marked)
  proof way.holds_all_joined(reach, open, garden, kept)
  first = reach.order.find_where(link => link.cell == start) else panic("his cell is joined")
  rake_backward(garden, reach, open, first)
}

// Whether the steps make one unbroken walk from `start` to `end`.
pub spec fn leads(steps: [Step], start: Cell, end: Cell) -> Bool {
  (if steps.is_empty() {
    end == start
  } else {
    steps[0].from == start and steps[steps.size - 1].to == end
  })
    and (every step in steps { touches(step.from, step.to) })
    and every i in 1..steps.size { steps[i].from == steps[i - 1].to }
}

pub spec fn keeps_to(steps: [Step], garden: Garden) -> Bool {
  every step in steps {
    garden.is_walkable(step.to) and if step.is_raking { garden.shows(step.from, :gravel) }
  }
}

pub spec fn never_treads_on_finished(steps: [Step]) -> Bool {
  every later in 0..steps.size {
    every i in 0..=later {
      if steps[i].is_raking { steps[later].to != steps[i].from }
    }
  }
}

pub spec fn keeps_off(steps: [Step], kept: Set<Cell>) -> Bool {
  every step in steps { not kept.has(step.to) }
}

// Wherever a walk from the gate can end on gravel, he rakes, unless it's finished already.
pub spec fn rakes_all_in_reach(steps: [Step], garden: Garden, kept: Set<Cell>) -> Bool {
  every cell: Cell {
    if garden.shows(cell, :gravel) and way.is_in_reach(cell, garden) {
      kept.has(cell) or finishes(steps, cell)
    }
  }
}

// Until he has finished the marked cells, he finishes nothing that he could still get to after
// them.
pub spec fn puts_first(steps: [Step], marked: Set<Cell>, garden: Garden, kept: Set<Cell>) -> Bool {
  every later in 0..steps.size {
    every i in 0..later {
      if steps[i].is_raking and steps[later].is_raking and marked.has(steps[later].from) {
        not way.is_joined_round(steps[i].from, garden, kept, marked)
      }
    }
  }
}

pub spec fn finishes(steps: [Step], cell: Cell) -> Bool {
  any step in steps { step.is_raking and step.from == cell }
}

// If the route goes on to the gate without treading on a finished cell, then the rest of it joins
// wherever he is.
pub proof fn leaves_a_way(
  steps: [Step],
  garden: Garden,
  start: Cell,
  finished: Set<Cell>,
  at: Size,
) {
  require at < steps.size and leads(steps, start, gate) and keeps_to(steps, garden)
  require garden.is_walkable(start) and not finished.has(steps[at].from)
  require every i in at..steps.size { not finished.has(steps[i].to) }
  claim way.is_joined(steps[at].from, garden, finished)
    and way.is_joined(steps[at].to, garden, finished)
  decreases steps.size - at

  if at + 1 < steps.size {
    leaves_a_way(steps, garden, start, finished, at + 1)
  } else {
    way.gate_is_joined(garden, finished)
  }

  way.joins_neighbor(steps[at].to, steps[at].from, garden, finished)
}

// He starts within reach of the gate, so wherever he walks is in reach too.
pub proof fn stays_in_reach(steps: [Step], garden: Garden, start: Cell, at: Size) {
  require at < steps.size and leads(steps, start, gate) and keeps_to(steps, garden)
  require way.is_in_reach(start, garden)
  claim way.is_in_reach(steps[at].from, garden) and way.is_in_reach(steps[at].to, garden)
  decreases at

  if at > 0 { stays_in_reach(steps, garden, start, at - 1) }
  way.joins_neighbor(steps[at].from, steps[at].to, garden, Set<Cell>())
}

// Whether the flood takes all that can be got to round the marked cells, before it takes any of
// them.
spec fn puts_off(reach: Flood, marked: Set<Cell>, garden: Garden, kept: Set<Cell>) -> Bool {
  every later in 0..reach.order.size {
    every i in 0..later {
      if marked.has(reach.order[i].cell) {
        not way.is_joined_round(reach.order[later].cell, garden, kept, marked)
      }
    }
  }
}

fn spread_along_lanes(
  garden: Garden,
  open: Set<Cell>,
  kept: Set<Cell>,
  marked: Set<Cell>,
) -> Flood {
  proved require open.has(gate) and not marked.has(gate)
  proved require way.is_where_he_may_step(open, garden, kept)
  claim result.spreads(open, gate) and result.is_done() and puts_off(result, marked, garden, kept)
  claim terminates

  pattern = lanes.lanes_of(garden)
  urgency = urgency_of(garden, open, marked)
  var reach = Flood(open, gate)
  while not reach.is_done() {
    // By the time that it takes a marked cell, nothing is left that could be got to round them.
    invariant if any link in reach.order { marked.has(link.cell) } {
      every cell in reach.unreached { not way.is_joined_round(cell, garden, kept, marked) }
    }

    decreases reach.unreached.size

    proof way.holds_all_round(reach, open, garden, kept, marked)
    reach.advance(lanes.choose_next(reach, pattern, urgency))
  }

  reach
}

// Whether the cells that he rakes are the flood's, in the opposite order.
spec fn goes_backward(steps: [Step], reach: Flood) -> Bool {
  (every step in steps {
    if step.is_raking {
      any link in reach.order { link.cell == step.from }
    }
  })
    and every later in 0..steps.size {
      every i in 0..later {
        if steps[i].is_raking and steps[later].is_raking {
          every a in 0..reach.order.size {
            every b in a..reach.order.size {
              reach.order[a].cell != steps[i].from or reach.order[b].cell != steps[later].from
            }
          }
        }
      }
    }
}

// He starts on the cell at the position `first` in the flood's order.
fn rake_backward(garden: Garden, reach: Flood, open: Set<Cell>, first: Size) -> List<Step> {
  proved require first < reach.order.size
  proved require reach.spreads(open, gate) and every cell in open { garden.is_walkable(cell) }
  claim leads(result, reach.order[first].cell, gate) and keeps_to(result, garden)
  claim never_treads_on_finished(result) and every step in result { open.has(step.to) }
  claim every link in reach.order {
    if garden.shows(link.cell, :gravel) { finishes(result, link.cell) }
  }

  claim goes_backward(result, reach)
  claim terminates

  start = reach.order[first].cell
  var trail = Trail { steps: [], start, here: start, unfinished: open }
  var here = first
  for next in reverse 1..reach.order.size {
    invariant here < reach.order.size and trail.here == reach.order[here].cell

    // Nothing is finished up to where he stands or where he's going, so there's always a way.
    invariant every i in 0..max(here + 1, next) { trail.unfinished.has(reach.order[i].cell) }

    // All the gravel that's later in the order has been raked.
    invariant every i in next..reach.order.size {
      if garden.shows(reach.order[i].cell, :gravel) { finishes(trail.steps, reach.order[i].cell) }
    }

    link = reach.order[next]
    if not garden.shows(link.cell, :gravel) { continue }
    trail.walk(reach.walk_between(trail.unfinished, here, next))
    trail.rake_toward(reach.order[link.parent].cell)
    here = link.parent
  }

  trail.walk(reach.walk_between(trail.unfinished, here, 0))
  trail.steps
}

// A route that's partly planned.
type Trail { steps: List<Step>, start: Cell, here: Cell, unfinished: Set<Cell> }
  claim leads(@steps, @start, @here) and never_treads_on_finished(@steps)
  claim every step in @steps {
    if step.is_raking { not @unfinished.has(step.from) }
  }

fn Trail.walk(edit self, cells: [Cell]) {
  proved require cells.first() == @here and is_walk(cells)
  proved require every cell in cells { @unfinished.has(cell) }
  claim cells.last() == @here and @start == old @start and identical(@unfinished, old @unfinished)
  claim (old @steps).is_prefix_of(@steps)
  claim every i in (old @steps).size..@steps.size {
    not @steps[i].is_raking and @unfinished.has(@steps[i].to)
  }

  for i in 1..cells.size {
    invariant @here == cells[i - 1]

    @steps.push(Step { from: @here, to: cells[i], is_raking: false })
    @here = cells[i]
  }
}

fn Trail.rake_toward(edit self, to: Cell) {
  proved require touches(@here, to) and @unfinished.has(to)

  @steps.push(Step { from: @here, to, is_raking: true })
  @unfinished.swap_remove(@here)
  @here = to
}

// The gravel that's neither kept nor raked on a route, which is left to grow moss.
pub fn cut_off(garden: Garden, steps: [Step], kept: Set<Cell> = Set<Cell>()) -> Set<Cell> {
  claim every cell: Cell {
    result.has(cell)
      == (garden.shows(cell, :gravel) and not kept.has(cell) and not finishes(steps, cell))
  }

  var left = grid.cells_where(cell => garden.shows(cell, :gravel) and not kept.has(cell))
  for step in steps {
    if step.is_raking { left.swap_remove(step.from) }
  }

  left
}
