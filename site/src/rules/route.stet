// The gardener's route, from the gate and back to it.
//
// A flood from the gate puts the cells in an order in which each touches an earlier one. He rakes
// them from the last to the first. So whatever is left is always joined to the gate, and he can
// never rake himself into a corner.
import ./flood { Flood, is_walk }
import ./garden { Garden }
import ./grid { Cell, gate, touches }
import ./lanes

// One pace to a neighboring cell. If he's raking, it finishes the cell that he leaves.
pub data Step { from: Cell, to: Cell, is_raking: Bool }

pub fn plan(garden: Garden) -> List<Step> {
  // He goes from the gate and back to it a cell at a time, on gravel and slabs.
  claim leads(result, gate) and keeps_to(result, garden)
  claim never_treads_on_finished(result)
  claim rakes_all_in_reach(result, garden)

  // He always finds such a route.
  claim terminates
  claim never panics

  open = grid.cells_where(cell => garden.is_walkable(cell))
  reach = spread_along_lanes(open, lanes.lanes_of(garden))
  prove every walk: List<Cell> {
    if walk.first() == gate and is_walk(walk) and every cell in walk { garden.is_walkable(cell) } {
      any link in reach.order { link.cell == walk[walk.size - 1] }
    }
  } by {
    flood.holds_every_walk(reach, open, walk)
  }

  rake_backward(garden, reach, open)
}

// Whether the steps make one unbroken walk from the gate to `end`.
pub spec fn leads(steps: [Step], end: Cell) -> Bool {
  (if steps.is_empty() {
    end == gate
  } else {
    steps[0].from == gate and steps[steps.size - 1].to == end
  })
    and (every step in steps { touches(step.from, step.to) })
    and every i in 1..steps.size { steps[i].from == steps[i - 1].to }
}

pub spec fn keeps_to(steps: [Step], garden: Garden) -> Bool {
  every step in steps {
    garden.is_walkable(step.to) and if step.is_raking { garden.shows(step.from, :gravel) }
  }
}

pub spec fn never_treads_on_finished(steps: [Step]) -> Bool {
  every later in 0..steps.size {
    every i in 0..=later {
      if steps[i].is_raking { steps[later].to != steps[i].from }
    }
  }
}

// Wherever a walk from the gate can end on gravel, he rakes.
pub spec fn rakes_all_in_reach(steps: [Step], garden: Garden) -> Bool {
  every walk: List<Cell> {
    if walk.first() == gate and is_walk(walk) and every cell in walk { garden.is_walkable(cell) } {
      if garden.shows(walk[walk.size - 1], :gravel) { finishes(steps, walk[walk.size - 1]) }
    }
  }
}

pub spec fn finishes(steps: [Step], cell: Cell) -> Bool {
  any step in steps { step.is_raking and step.from == cell }
}

// His own route is a walk from the gate, so any gravel that he crosses gets raked.
pub proof fn rakes_where_he_walks(steps: [Step], garden: Garden, at: Size) {
  require at < steps.size and leads(steps, gate) and keeps_to(steps, garden)
  require rakes_all_in_reach(steps, garden)
  claim if garden.shows(steps[at].to, :gravel) { finishes(steps, steps[at].to) }

  walk = [gate] + steps[..at + 1].map(step => step.to)
  prove walk.first() == gate and walk[walk.size - 1] == steps[at].to

  // That's just the kind of walk that `rakes_all_in_reach` is about.
  prove is_walk(walk) and every cell in walk { garden.is_walkable(cell) }
}

fn spread_along_lanes(open: Set<Cell>, pattern: [lanes.Lane]) -> Flood {
  proved require open.has(gate) and pattern.size == grid.cell_count
  claim result.spreads(open, gate) and result.is_done()
  claim terminates

  var reach = Flood(open, gate)
  while not reach.is_done() {
    decreases reach.unreached.size

    reach.advance(lanes.choose_next(reach, pattern))
  }

  reach
}

fn rake_backward(garden: Garden, reach: Flood, open: Set<Cell>) -> List<Step> {
  proved require reach.spreads(open, gate) and every cell in open { garden.is_walkable(cell) }
  claim leads(result, gate) and keeps_to(result, garden) and never_treads_on_finished(result)
  claim every link in reach.order {
    if garden.shows(link.cell, :gravel) { finishes(result, link.cell) }
  }

  claim terminates

  var trail = Trail { steps: [], here: gate, unfinished: open }
  var here: Size = 0
  for next in reverse 1..reach.order.size {
    invariant here < reach.order.size and trail.here == reach.order[here].cell

    // Nothing is finished up to where he stands or where he's going, so there's always a way.
    invariant every i in 0..max(here + 1, next) { trail.unfinished.has(reach.order[i].cell) }
    invariant keeps_to(trail.steps, garden)
    invariant every cell in trail.unfinished { garden.is_walkable(cell) }
    invariant every i in next..reach.order.size {
      if garden.shows(reach.order[i].cell, :gravel) { finishes(trail.steps, reach.order[i].cell) }
    }

    link = reach.order[next]
    if not garden.shows(link.cell, :gravel) { continue }
    trail.walk(reach.way(trail.unfinished, here, next))
    trail.rake_toward(reach.order[link.parent].cell)
    here = link.parent
  }

  trail.walk(reach.way(trail.unfinished, here, 0))
  trail.steps
}

// A route that's partly planned.
type Trail { steps: List<Step>, here: Cell, unfinished: Set<Cell> }
  claim leads(@steps, @here) and never_treads_on_finished(@steps)
  claim every step in @steps {
    if step.is_raking { not @unfinished.has(step.from) }
  }

fn Trail.walk(edit self, way: [Cell]) {
  proved require way.first() == @here and is_walk(way)
  proved require every cell in way { @unfinished.has(cell) }
  claim way.last() == @here and identical(@unfinished, old @unfinished)
  claim (old @steps).is_prefix_of(@steps)
  claim every i in (old @steps).size..@steps.size {
    not @steps[i].is_raking and @unfinished.has(@steps[i].to)
  }

  for i in 1..way.size {
    invariant @here == way[i - 1]

    @steps.push(Step { from: @here, to: way[i], is_raking: false })
    @here = way[i]
  }
}

fn Trail.rake_toward(edit self, to: Cell) {
  proved require touches(@here, to) and @unfinished.has(to)

  @steps.push(Step { from: @here, to, is_raking: true })
  @unfinished.swap_remove(@here)
  @here = to
}

// The gravel that a route doesn't rake, which is left to grow moss.
pub fn cut_off(garden: Garden, steps: [Step]) -> Set<Cell> {
  claim every cell: Cell {
    result.has(cell) == (garden.shows(cell, :gravel) and not finishes(steps, cell))
  }

  var left = grid.cells_where(cell => garden.shows(cell, :gravel))
  for step in steps {
    if step.is_raking { left.swap_remove(step.from) }
  }

  left
}
