// Which line of the pattern each cell lies on, and an order for raking that follows those lines.
// Among cells that are equally urgent, this is only a matter of taste. The raking's rules hold
// whichever of them is chosen here.
import ./flood { Flood, Link }
import ./garden { Garden }
import ./grid { Cell, cell_count, gate }

// A lane is one rake wide. Two go round stones and moss, and one goes round slabs.
pub type Lane = furrow | outer_ring | inner_ring | island

pub fn lanes_of(garden: Garden) -> List<Lane> {
  claim result.size == cell_count

  var lanes = List.filled(cell_count, Lane.furrow)
  for cell in 0..cell_count {
    if garden.shows(cell, :gravel) { continue }
    lanes[cell] = :island
    if cell == gate { continue }
    for near in grid.neighbors(cell) {
      if garden.shows(cell, :slab) {
        narrow(edit lanes[near], :outer_ring)
      } else {
        narrow(edit lanes[near], :inner_ring)
        for far in grid.neighbors(near) { narrow(edit lanes[far], :outer_ring) }
      }
    }
  }

  lanes
}

// Where two lanes would cross, the one that's nearer to its island wins.
fn narrow(edit lane: Lane, other: Lane) {
  if Int(other) > Int(lane) { lane = other }
}

// Chooses the cell that a flood from the gate takes next. The gardener rakes in the opposite
// order, so taking the furrows first has him begin with the rings. What's urgent is taken last.
pub fn choose_next(flood: Flood, lanes: [Lane], urgency: [Int]) -> Size {
  require not flood.is_done() and lanes.size == cell_count and urgency.size == cell_count
  claim result < flood.frontier.size
  claim every link in flood.frontier { urgency[flood.frontier[result].cell] <= urgency[link.cell] }

  choices = least_urgent(flood.frontier, urgency)

  // A stroke is never left while it can go on.
  onward = choices.filter(i => continues_stroke(flood.frontier[i], flood, lanes))
  finalists = if onward.is_empty() { choices } else { onward }
  finalists.min_by(i => cost_of(flood.frontier[i], flood, lanes))
    else panic("there's always a choice")
}

// The positions in the frontier of the cells that are least urgent.
fn least_urgent(frontier: [Link], urgency: [Int]) -> List<Size> {
  proved require frontier.size > 0 and urgency.size == cell_count
  claim result.size > 0 and every i in result {
    i < frontier.size and every link in frontier { urgency[frontier[i].cell] <= urgency[link.cell] }
  }

  least = frontier.map(link => urgency[link.cell]).min() else panic("it isn't empty")
  var positions = List<Size>()
  for i, link in frontier {
    invariant positions.size > 0 or every passed in frontier[..i] { urgency[passed.cell] != least }

    if urgency[link.cell] == least { positions.push(i) }
  }

  positions
}

fn continues_stroke(link: Link, flood: Flood, lanes: [Lane]) -> Bool {
  link.parent == flood.order.size - 1 and share_lane(link.cell, flood.newest(), lanes)
}

fn share_lane(a: Cell, b: Cell, lanes: [Lane]) -> Bool {
  lanes[a] == lanes[b] and (lanes[a] != :furrow or grid.row_of(a) == grid.row_of(b))
}

// A stroke is best begun nearby, and at one end of its lane, so that it isn't cut in two.
fn cost_of(link: Link, flood: Flood, lanes: [Lane]) -> (Int, Int) {
  cell = link.cell
  ways_on =
    grid.neighbors(cell).count(it => flood.unreached.has(it) and share_lane(cell, it, lanes))
  (6 * Int(lanes[cell]) + 5 * ways_on + grid.steps_between(flood.newest(), cell), -link.parent)
}
