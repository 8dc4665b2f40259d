// A garden together with the gardener's plan for it.
import ./garden { Garden }
import ./grid { Cell, Point }
import ./pieces { are_apart, is_one_piece, pieces_of }
import ./route { Step }
import ./way

// One outing. He sets out from `start`, and the `kept` cells are finished before he does.
pub type Raking {
  pub readonly garden: Garden,
  pub readonly start: Cell,
  pub readonly kept: Set<Cell>,
  pub readonly steps: List<Step>,
  pub readonly cut_off: List<Cell>,
}
  claim way.is_in_reach(@start, @garden) and not @kept.has(@start)
  claim every cell in @kept {
    @garden.shows(cell, :gravel) and way.is_in_reach(cell, @garden)
  }
  // The steps are a route round this garden, and keep all of the route's rules.
  claim route.leads(@steps, @start, grid.gate) and route.keeps_to(@steps, @garden)
  claim route.never_treads_on_finished(@steps) and route.keeps_off(@steps, @kept)
  claim route.rakes_all_in_reach(@steps, @garden, @kept)
  // The cells that are cut off are just this garden's gravel that's left unraked, each once.
  claim every cell: Cell {
    @cut_off.has(cell)
      == (@garden.shows(cell, :gravel) and not @kept.has(cell) and not route.finishes(@steps, cell))
  }
  claim every i in 0..@cut_off.size {
    every j in 0..i { @cut_off[i] != @cut_off[j] }
  }

// These are worded without `shows` or `is_walkable`, which the route shares with its claims.
pub proof fn does_no_harm(raking: Raking) {
  spec garden = raking.garden

  // He never crushes moss or walks through a stone, and never rakes a slab.
  claim every step in raking.steps {
    garden.covers[step.to] != :moss and every stone in garden.stones { not stone.covers(step.to) }
  }

  claim every step in raking.steps {
    if step.is_raking { garden.covers[step.from] == :gravel }
  }

  // He never goes back over his work, and wild moss never grows on a slab or where he walks.
  claim every i, later in raking.steps {
    every step in raking.steps[..i] {
      if step.is_raking { later.from != step.from }
    }
  }

  claim every step in raking.steps {
    not raking.kept.has(step.from) and not raking.kept.has(step.to)
  }

  claim every cell in raking.cut_off { garden.covers[cell] == :gravel }
  claim every i, step in raking.steps { not raking.cut_off.has(step.to) } by {
    route.stays_in_reach(raking.steps, garden, raking.start, i)
  }
}

// The whole garden is smooth, and he starts from the gate.
pub fn Raking.of(garden: Garden) -> Raking {
  claim result.garden == garden and result.start == grid.gate and result.kept.is_empty()
  claim terminates
  claim never panics

  Raking.around(garden, grid.gate, Set<Cell>())
}

fn Raking.around(garden: Garden, start: Cell, kept: Set<Cell>) -> Raking {
  proved require way.is_all_joined(start, garden, kept) and way.is_in_reach(start, garden)
  proved require every cell in kept {
    garden.shows(cell, :gravel) and way.is_in_reach(cell, garden)
  }

  claim result.garden == garden and result.start == start and identical(result.kept, kept)

  steps = route.plan(garden, start: start, kept: kept)
  Raking { garden, start, kept, steps, cut_off: route.cut_off(garden, steps, kept: kept).keys() }
}

// A patch is one piece of the gravel that's cut off. A slab isn't gravel, so it joins nothing.
pub fn Raking.patches(self) -> List<List<Cell>> {
  claim every cell: Cell {
    @cut_off.has(cell) == any patch in result { patch.has(cell) }
  }

  // Each is in one piece, and no two meet, so there can be neither more of them nor fewer.
  claim are_apart(result) and every patch in result { is_one_piece(patch) }

  pieces_of(Set.of(@cut_off))
}

// How many cells are finished after this many steps.
pub fn Raking.raked_after(self, steps_taken: Int) -> Int {
  @kept.size + @steps[..steps_taken].count(step => step.is_raking)
}

// The step that's under way. Progress is counted in steps, and may be partway through one.
pub fn Raking.step_at(self, progress: F64) -> Step? {
  @steps.get(progress.floor().to_int_clamped())
}

// Once he has finished, the gardener is at the gate.
pub fn Raking.position_at(self, progress: F64) -> Point {
  if progress < 0.0 { return grid.center_of(@start) }
  step = @step_at(progress) else return grid.center_of(grid.gate)
  grid.center_of(step.from).mix(grid.center_of(step.to), progress - progress.floor())
}
