import random
import ./grid { cell_at }
import ./model
import ./samples { Change, garden_after, garden_of }

// This measures between centers, so that it shares nothing with the flood.
fn reachable_gravel(garden: Garden) -> List<Cell> {
  var found: List<Cell> = [gate]
  var left = grid.cells_where(cell => cell != gate and garden.is_walkable(cell)).keys()
  var next = 0
  while found.get(next) is some(cell) {
    from = grid.center_of(cell)
    found.append(left.filter(it => (grid.center_of(it) - from).length() < 60.0))
    left.retain(it => (grid.center_of(it) - from).length() >= 60.0)
    next += 1
  }

  found.filter(cell => garden.shows(cell, :gravel)).sorted()
}

// Follows the route, and returns the cells in the order that they were finished.
fn follow(
  garden: Garden,
  start: Cell = gate,
  kept: Set<Cell> = Set<Cell>(),
  marked: Set<Cell> = Set<Cell>(),
) -> List<Cell> {
  var here = start, finished = List<Cell>()
  for step in plan(garden, start: start, kept: kept, marked: marked) {
    expect step.from == here and touches(here, step.to)
    if step.is_raking { finished.push(here) }
    here = step.to
    expect garden.is_walkable(here) and not finished.has(here) and not kept.has(here)
  }

  expect here == gate
  finished
}

test "he rakes just the gravel that he can reach" (changes: List<Change>) {
  set_time_limit(120s)
  garden = garden_after(changes)
  expect follow(garden).sorted() == reachable_gravel(garden)
}

test "from anywhere, he rakes just what isn't kept" (changes: List<Change>, cell: Cell, seed: Int) {
  set_time_limit(120s)
  garden = garden_after(changes)
  gravel = reachable_gravel(garden)
  start = if gravel.has(cell) { cell } else { gate }
  var rng = random.new(seed)
  var kept = Set.of(gravel.filter(it => it != start and rng.chance(0.9)))
  way.smooth(edit kept, garden, start)
  expect follow(garden, start: start, kept: kept).sorted() == gravel.filter(it => not kept.has(it))
}

test "gravel inside a ring of moss is cut off, until a slab leads in" {
  pool = cell_at(8, 8)
  var garden = garden_after([:ring(:moss, pool)])
  expect cut_off(garden, plan(garden)).keys() == [pool]
  garden.lay(cell_at(9, 8), :slab)
  expect cut_off(garden, plan(garden)).is_empty() and follow(garden).has(pool)
}

test "he stays at the gate if it's walled in" {
  garden = garden_after([:ring(:moss, gate)])
  expect plan(garden).is_empty()
  expect cut_off(garden, []).size == 400 - 5
}

test "an empty courtyard is raked in long rows, from the veranda back to the gate" {
  finished = follow(Garden())
  expect finished.size == 399 and grid.row_of(finished[0]) == 15
  turns =
    List.filled_by(398, i => i).count(i => grid.row_of(finished[i]) != grid.row_of(finished[i + 1]))
  expect turns <= 18
}

test "he spends most of his steps raking" {
  garden = garden_of([(:mountain, 5, 5), (:tall, 13, 9), (:low, 14, 10), (:flat, 20, 11)])
  steps = plan(garden)
  expect steps.count(it => it.is_raking) * 3 > steps.size * 2
}

test "he begins with the rings round a stone, and rakes each in one stroke" {
  center = cell_at(12, 8)
  finished = follow(garden_of([(:low, 12, 8)]))
  for (ring, cells) in [(1, finished[..6]), (2, finished[6..18])] {
    expect cells.all(cell => grid.steps_between(center, cell) == ring)
    for i in 1..cells.size { expect touches(cells[i - 1], cells[i]) }
  }
}

// Calls him to a cell of a smooth garden, and returns the lengths of the runs in which he finishes
// marked cells and others by turns.
fn runs_after_call(garden: Garden, column: Int, row: Int) -> List<Int> {
  marked = model.marks(garden, Set<Cell>(), cell_at(column, row))
  order = follow(garden, marked: marked)
  expect order.sorted() == reachable_gravel(garden) and model.is_prompt(garden, order, marked)
  var runs: List<Int> = [0]
  for cell in order {
    if marked.has(cell) != (runs.size % 2 == 1) { runs.push(0) }
    runs[runs.size - 1] += 1
  }

  runs
}

test "in the open, he rakes all the marked cells before any other" {
  expect runs_after_call(Garden(), 7, 5) == [37, 362]
  expect runs_after_call(Garden(), 0, 0) == [12, 387]
}

test "called to the gate, he leaves just three marked cells as his way to the rest" {
  expect runs_after_call(Garden(), 19, 0) == [18, 378, 3]
}

// Moss fills row 12, but for a gap in column 5. A call to row 9 marks the gap and its approach.
fn walled_garden() -> Garden {
  var garden = Garden()
  for column in 0..grid.columns {
    if column != 5 { garden.lay(cell_at(column, 12), :moss) }
  }

  garden
}

test "a marked gap waits for the gravel beyond it, and for no other" {
  expect runs_after_call(walled_garden(), 5, 9) == [31, 75, 3, 266]
}

test "slabs beyond a marked gap keep nothing waiting" {
  var garden = walled_garden()
  for cell in cell_at(0, 13)..grid.cell_count { garden.lay(cell, :slab) }
  expect runs_after_call(garden, 5, 9) == [34, 266]
}

test "with two marked gaps, he begins with the one that has less beyond it" {
  var garden = walled_garden()
  garden.lay(cell_at(3, 12), :gravel)
  for row in 13..grid.rows {
    garden.lay(cell_at(if row == 13 { 3 } else { 4 }, row), :moss)
  }

  expect runs_after_call(garden, 4, 9) == [30, 11, 2, 61, 3, 266]
}

test "wherever he's called, he rakes the marks as soon as he can" (
  changes: List<Change>,
  cell: Cell,
) {
  set_time_limit(120s)
  _ = runs_after_call(garden_after(changes), grid.column_of(cell), grid.row_of(cell))
}
