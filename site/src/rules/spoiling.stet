// Which of the gardener's work a change to the garden spoils.
import ./garden { Garden }
import ./grid { Cell }

const spoiling_steps = 3

// Moss and stones are alike to the gardener, and to the pattern.
type Surface = gravel | slab | moss_or_stone

fn surface_of(garden: Garden, cell: Cell) -> Surface {
  if garden.shows(cell, :gravel) { return :gravel }
  if garden.shows(cell, :slab) { :slab } else { :moss_or_stone }
}

pub spec fn has_changed(cell: Cell, before: Garden, after: Garden) -> Bool {
  before.shows(cell, :gravel) != after.shows(cell, :gravel)
    or before.shows(cell, :slab) != after.shows(cell, :slab)
}

pub spec fn is_spoiled(cell: Cell, before: Garden, after: Garden) -> Bool {
  any other: Cell {
    has_changed(other, before, after) and grid.steps_between(other, cell) <= 3
  }
}

pub fn changed_cells(before: Garden, after: Garden) -> Set<Cell> {
  claim every cell: Cell { result.has(cell) == has_changed(cell, before, after) }

  grid.cells_where(cell => surface_of(before, cell) != surface_of(after, cell))
}

pub fn spoiled_cells(before: Garden, after: Garden) -> Set<Cell> {
  claim every cell: Cell { result.has(cell) == is_spoiled(cell, before, after) }

  changed = changed_cells(before, after)
  grid.cells_where(cell => changed.any(other => grid.steps_between(other, cell) <= spoiling_steps))
}
