// Stones, moss and slabs that touch make one island.
import ./flood
import ./garden { Garden }
import ./grid { Cell, gate }

// The gate's threshold isn't part of any island.
pub fn islands_of(garden: Garden) -> List<List<Cell>> {
  var islands = List<List<Cell>>()
  var left = grid.cells_where(cell => cell != gate and not garden.shows(cell, :gravel))
  while left.keys().first() is some(start) {
    island = flood.spread(left, start)
    islands.push(island.cells())
    left = island.unreached
  }

  islands
}
