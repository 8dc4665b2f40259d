// A slow model of what a change spoils, of the gardener's way and of a call, from the rules'
// words. It measures between the cells' centers, so that it shares nothing with the floods.
import ./garden { Garden }
import ./grid { Cell, cell_count, gate }

const cells: List<Cell> = grid.cells_where(_ => true).keys()

const beside: List<List<Cell>> = cells.map(cell => {
  cells.filter(it => it != cell and (grid.center_of(it) - grid.center_of(cell)).length() < 60.0)
})

fn look_of(garden: Garden, cell: Cell) -> Str {
  is_covered = garden.stones.any(stone => stone.footprint().has(cell))
  if is_covered { "moss" } else { garden.covers[cell].name }
}

// The finished cells that are neither within three steps of a change, nor cut off.
pub fn spared(before: Garden, after: Garden, finished: Set<Cell>) -> Set<Cell> {
  var near = Set.of(cells.filter(cell => look_of(before, cell) != look_of(after, cell)))
  for _ in 0..3 { near.extend(near.keys().flat_map(cell => beside[cell])) }
  reached = crossings(after, Set<Cell>())
  finished.filter(cell => reached.has(cell) and not near.has(cell))
}

// How many finished cells have to be crossed to get to each cell, unless it's cut off.
pub fn crossings(garden: Garden, finished: Set<Cell>) -> Map<Cell, Int> {
  open = Set.of(cells.filter(cell => garden.is_walkable(cell)))
  var fewest = Map<Cell, Int>()
  fewest[gate] = 0
  var is_settled = false
  while not is_settled {
    is_settled = true
    for cell in open {
      least = beside[cell].filter_map(it => fewest.get(it)).min() else continue
      count = least + if finished.has(cell) { 1 } else { 0 }
      if count < (fewest.get(cell) else cell_count) {
        fewest[cell] = count
        is_settled = false
      }
    }
  }

  fewest
}

// The fewest finished cells that would join his cell or some unraked gravel, if any is left out.
pub fn fewest_to_join(garden: Garden, finished: Set<Cell>, here: Cell) -> Int? {
  crossings(garden, finished)
    .filter((cell, count) => {
      count > 0 and (cell == here or (garden.shows(cell, :gravel) and not finished.has(cell)))
    })
    .values()
    .min()
}

// Whether the rule could leave just `kept` of the finished cells, however its ties went.
pub fn could_keep(garden: Garden, finished: Set<Cell>, here: Cell, kept: Set<Cell>) -> Bool {
  fewest = fewest_to_join(garden, finished, here) else return finished.same_as(kept)
  counts = crossings(garden, finished)

  // A cheapest way has one cell at each depth, and each brings what's left out one nearer.
  finished.any(cell => {
    if kept.has(cell) or counts.get(cell) != 1 { return false }
    rest = finished.filter(it => it != cell)
    is_nearer = if fewest > 1 {
      fewest_to_join(garden, rest, here) == fewest - 1
    } else {
      crossings(garden, rest).any((other, count) => {
        is_wanted = other == here or garden.shows(other, :gravel)
        is_wanted and other != cell and count == 0 and counts.get(other) == 1
      })
    }

    is_nearer and could_keep(garden, rest, here, kept)
  })
}

// The unraked gravel that he can reach within three steps of a cell, or of the middle of its stone.
pub fn marks(garden: Garden, finished: Set<Cell>, pressed: Cell) -> Set<Cell> {
  stone = garden.stones.first_where(it => it.footprint().has(pressed))
  var near = Set<Cell>()
  near.add(stone?.cell else pressed)
  for _ in 0..3 { near.extend(near.keys().flat_map(cell => beside[cell])) }
  reached = crossings(garden, Set<Cell>())
  near.filter(it => look_of(garden, it) == "gravel" and reached.has(it) and not finished.has(it))
}

// Whether, each time, he goes on to the marked cell that needs the least other raking first.
// `order` has all that's left to rake, in the order that he finishes it.
pub fn is_prompt(garden: Garden, order: [Cell], marked: Set<Cell>) -> Bool {
  slabs = cells.filter(cell => look_of(garden, cell) == "slab")
  var done = 0
  for at, cell in order {
    if not marked.has(cell) { continue }
    left = order[done..]
    if at > done and left.any(it => marked.has(it) and count_behind(it, left, slabs) < at - done) {
      return false
    }

    done = at + 1
  }

  true
}

// How much of the gravel that's left would be shut off from the gate, if one cell were finished.
fn count_behind(shut: Cell, left: [Cell], slabs: [Cell]) -> Int {
  var unseen = Set.of(left + slabs)
  var to_visit: List<Cell> = [gate]
  unseen.swap_remove(shut)
  while to_visit.pop() is some(cell) {
    if unseen.swap_remove(cell) { to_visit.extend(beside[cell]) }
  }

  left.count(cell => unseen.has(cell))
}
