// How soon the gardener can rake each of the cells that he's been called to.
//
// A marked cell has to wait if it's his only way to some other gravel. So he works in rounds. In
// each he rakes all the marked cells that he can spare, and then the least gravel that frees
// another.
import ./flood { Flood }
import ./garden { Garden }
import ./grid { Cell, cell_count, gate }

// The earlier a marked cell's round, the higher its number. `open` is where he may step.
pub fn urgency_of(garden: Garden, open: Set<Cell>, marked: Set<Cell>) -> List<Int> {
  proved require open.has(gate) and not marked.has(gate)
  claim result.size == cell_count
  claim every cell: Cell { (result[cell] > 0) == marked.has(cell) }

  var urgency = List.filled_by(cell_count, cell => if marked.has(cell) { 1 } else { 0 })
  if marked.is_empty() { return urgency }
  reached = by_marks_crossed(open, marked)
  var left = Set.of(reached)

  // Sparing the deepest first leaves him the shortest way through.
  var waiting = reached.filter(cell => marked.has(cell)).reversed()
  for round in reverse 1..=marked.size {
    invariant left.has(gate) and every cell in waiting { marked.has(cell) }

    for cell in waiting {
      urgency[cell] = round
      if gravel_behind(cell, garden, left).is_empty() { left.swap_remove(cell) }
    }

    waiting.retain(cell => left.has(cell))
    least = waiting.map(cell => gravel_behind(cell, garden, left)).min_by(it => it.size) else break
    left.remove_all(least)
  }

  urgency
}

// The cells that are joined to the gate, in order of how many marked ones he'd cross to get there.
fn by_marks_crossed(open: Set<Cell>, marked: Set<Cell>) -> List<Cell> {
  proved require open.has(gate)
  claim result.has(gate)

  var search = Flood(open, gate)
  while not search.is_done() {
    decreases search.unreached.size

    search.advance(search.frontier.find_where(link => not marked.has(link.cell)) else 0)
  }

  search.cells()
}

// The gravel that he couldn't get to if this cell were finished.
fn gravel_behind(cell: Cell, garden: Garden, left: Set<Cell>) -> Set<Cell> {
  proved require left.has(gate) and cell != gate
  claim not result.has(gate)

  beyond = flood.spread(left.filter(it => it != cell), gate).unreached
  beyond.filter(it => garden.shows(it, :gravel))
}
