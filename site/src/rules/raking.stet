// A garden together with the gardener's plan for it.
import ./garden { Garden }
import ./grid { Cell, Point }
import ./pieces { are_apart, is_one_piece, pieces_of }
import ./route { Step }
import ./spoiling
import ./way

const calling_steps = 3

// One outing. He sets out from `start`, and the `kept` cells are finished before he does. The
// `marked` ones are those that he was called to.
pub type Raking {
  pub readonly garden: Garden,
  pub readonly start: Cell,
  pub readonly kept: Set<Cell>,
  pub readonly marked: Set<Cell>,
  pub readonly steps: List<Step>,
  pub readonly cut_off: List<Cell>,
}
  claim way.is_in_reach(@start, @garden) and not @kept.has(@start)
  claim every cell in @kept {
    @garden.shows(cell, :gravel) and way.is_in_reach(cell, @garden)
  }
  // The steps are a route round this garden, and keep all of the route's rules.
  claim route.leads(@steps, @start, grid.gate) and route.keeps_to(@steps, @garden)
  claim route.never_treads_on_finished(@steps) and route.keeps_off(@steps, @kept)
  claim route.rakes_all_in_reach(@steps, @garden, @kept)
  // He rakes every marked cell, and before that only what they would shut off from the gate.
  claim every cell in @marked { route.finishes(@steps, cell) }
  claim route.puts_first(@steps, @marked, @garden, @kept)
  // The cells that are cut off are just this garden's gravel that's left unraked, each once.
  claim every cell: Cell {
    @cut_off.has(cell)
      == (@garden.shows(cell, :gravel) and not @kept.has(cell) and not route.finishes(@steps, cell))
  }
  claim every i in 0..@cut_off.size {
    every j in 0..i { @cut_off[i] != @cut_off[j] }
  }

// Whether a cell was kept from before this outing, or he finishes it within this many steps.
pub spec fn Raking.is_finished_after(self, cell: Cell, steps_taken: Size) -> Bool {
  require steps_taken <= @steps.size

  @kept.has(cell) or route.finishes(@steps[..steps_taken], cell)
}

// These are worded without `shows` or `is_walkable`, which the route shares with its claims.
pub proof fn does_no_harm(raking: Raking) {
  spec garden = raking.garden

  // He never crushes moss or walks through a stone, and never rakes a slab.
  claim every step in raking.steps {
    garden.covers[step.to] != :moss and every stone in garden.stones { not stone.covers(step.to) }
  }

  claim every step in raking.steps {
    if step.is_raking { garden.covers[step.from] == :gravel }
  }

  // He never goes back over his work, and wild moss never grows on a slab or where he walks.
  claim every i, later in raking.steps {
    every step in raking.steps[..i] {
      if step.is_raking { later.from != step.from }
    }
  }

  claim every step in raking.steps {
    not raking.kept.has(step.from) and not raking.kept.has(step.to)
  }

  claim every cell in raking.cut_off { garden.covers[cell] == :gravel }
  claim every cell in raking.cut_off { not way.is_in_reach(cell, garden) }
  claim every i, step in raking.steps { not raking.cut_off.has(step.to) } by {
    route.stays_in_reach(raking.steps, garden, raking.start, i)
  }
}

// The whole garden is smooth, and he starts from the gate.
pub fn Raking.of(garden: Garden) -> Raking {
  claim result.garden == garden and result.start == grid.gate and result.kept.is_empty()
  claim result.marked.is_empty()
  claim terminates
  claim never panics

  proof way.gate_is_joined(garden, Set<Cell>())
  Raking.around(garden, grid.gate, Set<Cell>(), Set<Cell>())
}

// The outing that repairs a change, which came when he had taken some steps and was standing
// `here`.
pub fn Raking.after_change(self, garden: Garden, steps_taken: Size, here: Cell) -> Raking {
  require steps_taken <= @steps.size
  spec spared = @spared_by(garden, steps_taken)
  claim result.garden == garden and result.marked.is_empty()
  claim result.start == if way.is_in_reach(here, garden) { here } else { grid.gate }

  // Of the work that the change spares, he loses nothing unless he needs a way.
  claim every cell in result.kept { spared.has(cell) }
  claim if way.is_all_joined(result.start, garden, spared) { identical(result.kept, spared) }
  claim terminates
  claim never panics

  start = if way.in_reach(garden).has(here) { here } else { grid.gate }
  var kept = @spared_by(garden, steps_taken)
  way.smooth(edit kept, garden, start)
  Raking.around(garden, start, kept, Set<Cell>())
}

// The outing on which he answers a call to a spot, or none if there's nothing to rake there. He's
// `here`, at one end or the other of the step that's under way.
pub fn Raking.after_call(self, spot: Cell, steps_taken: Size, here: Cell) -> Raking? {
  require steps_taken <= @steps.size
  require if @steps.get(steps_taken) is some(step) { here == step.from or here == step.to }
  claim (result is none) == every cell: Cell { not @is_left_near(cell, spot, steps_taken) }
  claim if result is some(called) {
    every cell: Cell {
      called.marked.has(cell) == @is_left_near(cell, spot, steps_taken)
    }
  }

  // He goes on from where he is in the same garden, and just what he had finished is kept.
  claim if result is some(called) {
    called.garden == @garden and called.start == here and every cell: Cell {
      called.kept.has(cell) == @is_finished_after(cell, steps_taken)
    }
  }

  claim terminates
  claim never panics

  kept = @finished_after(steps_taken)
  marked = way.in_reach(@garden).filter(cell => {
    grid.steps_between(spot, cell) <= calling_steps
      and @garden.shows(cell, :gravel)
      and not kept.has(cell)
  })

  if marked.is_empty() { return none }
  proof needs_no_way(self, steps_taken, kept)
  Raking.around(@garden, here, kept, marked)
}

// Whether a cell is unraked gravel that he can reach, within three steps of a spot.
pub spec fn Raking.is_left_near(self, cell: Cell, spot: Cell, steps_taken: Size) -> Bool {
  steps_taken <= @steps.size
    and grid.steps_between(spot, cell) <= 3
    and @garden.shows(cell, :gravel)
    and way.is_in_reach(cell, @garden)
    and not @is_finished_after(cell, steps_taken)
}

// At any step, all that he has yet to walk on is joined to the gate by the rest of his route.
proof fn needs_no_way(raking: Raking, steps_taken: Size, finished: Set<Cell>) {
  spec (steps, garden) = (raking.steps, raking.garden)

  require steps_taken <= steps.size and every cell: Cell {
    finished.has(cell) == raking.is_finished_after(cell, steps_taken)
  }

  claim every i in steps_taken..steps.size {
    way.is_joined(steps[i].from, garden, finished) and way.is_joined(steps[i].to, garden, finished)
  } by {
    route.leaves_a_way(steps, garden, raking.start, finished, i)
  }

  claim every i in 0..steps.size {
    way.is_in_reach(steps[i].from, garden) and way.is_in_reach(steps[i].to, garden)
  } by {
    route.stays_in_reach(steps, garden, raking.start, i)
  }
}

// The finished cells that a change to this garden neither spoils nor cuts off.
pub fn Raking.spared_by(self, garden: Garden, steps_taken: Size) -> Set<Cell> {
  require steps_taken <= @steps.size
  claim every cell: Cell {
    result.has(cell)
      == (@is_finished_after(cell, steps_taken)
        and not spoiling.is_spoiled(cell, @garden, garden)
        and way.is_in_reach(cell, garden))
  }

  spoiled = spoiling.spoiled_cells(@garden, garden)
  reach = way.in_reach(garden)
  @finished_after(steps_taken).filter(cell => reach.has(cell) and not spoiled.has(cell))
}

pub fn Raking.finished_after(self, steps_taken: Size) -> Set<Cell> {
  require steps_taken <= @steps.size
  claim every cell: Cell { result.has(cell) == @is_finished_after(cell, steps_taken) }

  var finished = copy @kept
  for step in @steps[..steps_taken] {
    if step.is_raking { finished.add(step.from) }
  }

  finished
}

fn Raking.around(garden: Garden, start: Cell, kept: Set<Cell>, marked: Set<Cell>) -> Raking {
  proved require way.is_all_joined(start, garden, kept) and way.is_in_reach(start, garden)
  proved require every cell in kept {
    garden.shows(cell, :gravel) and way.is_in_reach(cell, garden)
  }

  proved require every cell in marked {
    garden.shows(cell, :gravel) and way.is_in_reach(cell, garden) and not kept.has(cell)
  }

  claim result.garden == garden and result.start == start and identical(result.kept, kept)
  claim identical(result.marked, marked)

  steps = route.plan(garden, start: start, kept: kept, marked: marked)
  Raking {
    garden,
    start,
    kept,
    marked,
    steps,
    cut_off: route.cut_off(garden, steps, kept: kept).keys(),
  }
}

// A patch is one piece of the gravel that's cut off. A slab isn't gravel, so it joins nothing.
pub fn Raking.patches(self) -> List<List<Cell>> {
  claim every cell: Cell {
    @cut_off.has(cell) == any patch in result { patch.has(cell) }
  }

  // Each is in one piece, and no two meet, so there can be neither more of them nor fewer.
  claim are_apart(result) and every patch in result { is_one_piece(patch) }

  pieces_of(Set.of(@cut_off))
}

// How many cells are finished after this many steps.
pub fn Raking.raked_after(self, steps_taken: Int) -> Int {
  @kept.size + @steps[..steps_taken].count(step => step.is_raking)
}

// The step that's under way. Progress is counted in steps, and may be partway through one.
pub fn Raking.step_at(self, progress: F64) -> Step? {
  @steps.get(progress.floor().to_int_clamped())
}

// Partway through a step, his cell is the one that he's nearer to.
pub fn Raking.cell_at(self, progress: F64) -> Cell { @step_at(progress + 0.5)?.from else grid.gate }

// Once he has finished, the gardener is at the gate.
pub fn Raking.position_at(self, progress: F64) -> Point {
  if progress < 0.0 { return grid.center_of(@start) }
  step = @step_at(progress) else return grid.center_of(grid.gate)
  grid.center_of(step.from).mix(grid.center_of(step.to), progress - progress.floor())
}
