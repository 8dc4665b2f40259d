import ./grid { cell_at }
import ./model
import ./samples { Change, garden_after }

// All the gravel in reach is finished, but for the cells round some centers.
fn finished_except(garden: Garden, centers: [Cell], steps: Int) -> Set<Cell> {
  in_reach(garden).filter(cell => {
    garden.shows(cell, :gravel) and centers.all(it => grid.steps_between(it, cell) > steps)
  })
}

fn way_to(garden: Garden, finished: Set<Cell>, here: Cell) -> Set<Cell> {
  var kept = copy finished
  smooth(edit kept, garden, here)
  finished.difference(kept)
}

test "a finished garden needs no way, unless he's out in it" {
  expect way_to(Garden(), finished_except(Garden(), [], 0), gate).is_empty()
  slab = cell_at(19, 6)
  garden = garden_after([:stroke(:slab, cell_at(19, 5), slab)])
  expect way_to(garden, finished_except(garden, [], 0), gate).is_empty()
  expect way_to(garden, finished_except(garden, [], 0), slab).size == 5
}

test "his way goes round by slabs, if that smooths fewer cells" {
  goal = cell_at(19, 12)
  expect way_to(Garden(), finished_except(Garden(), [goal], 0), gate).size == 11
  garden = garden_after([:stroke(:slab, cell_at(22, 0), cell_at(22, 12))])
  expect way_to(garden, finished_except(garden, [goal], 0), gate).size == 5
}

test "the nearest gravel is joined first, and the rest from there" {
  finished = finished_except(Garden(), [cell_at(3, 0), cell_at(12, 0)], 0)
  way = way_to(Garden(), finished, gate)
  expect way.size == 6 + 8 and way.all(cell => grid.row_of(cell) == 0)
}

type Centers = List<Cell> where it.size <= 6

test "his way is one that the rule allows" (changes: List<Change>, centers: Centers, cell: Cell) {
  set_time_limit(240s)
  garden = garden_after(changes)
  expect in_reach(garden).same_as(Set.of(model.crossings(garden, Set<Cell>()).keys()))
  here = if in_reach(garden).has(cell) { cell } else { gate }
  finished = finished_except(garden, centers, 1).filter(it => it != here)
  expect model.could_keep(
    garden,
    finished,
    here,
    finished.difference(way_to(garden, finished, here)),
  )
}
