// Which line of the pattern each cell lies on, and an order for raking that follows those lines.
// Among cells that are equally urgent, this is only a matter of taste. The raking's rules hold
// whichever of them is chosen here.
import ./flood { Flood, Link }
import ./garden { Garden }
import ./grid { Cell, cell_count, gate }

// A lane is one rake wide. Two go round stones and moss, and one goes round slabs.
pub type Lane = furrow | outer_ring | inner_ring | island

pub fn lanes_of(garden: Garden) -> List<Lane> {
  claim result.size == cell_count

  var lanes = List.filled(cell_count, Lane.furrow)
  for cell in 0..cell_count {
    if garden.shows(cell, :gravel) { continue }
    lanes[cell] = :island
    if cell == gate { continue }
    for near in grid.neighbors(cell) {
      if garden.shows(cell, :slab) {
        narrow(edit lanes[near], :outer_ring)
      } else {
        narrow(edit lanes[near], :inner_ring)
        for far in grid.neighbors(near) { narrow(edit lanes[far], :outer_ring) }
      }
    }
  }

  lanes
}

// Where two lanes would cross, the one that's nearer to its island wins.
fn narrow(edit lane: Lane, other: Lane) {
  if Int(other) > Int(lane) { lane = other }
}

// Chooses the cell that a flood from the gate takes next. The gardener rakes in the opposite
// order, so taking the furrows first has him begin with the rings. What's urgent is taken last.
pub fn choose_next(flood: Flood, lanes: [Lane], urgency: [Int]) -> Size {
  require not flood.is_done() and lanes.size == cell_count and urgency.size == cell_count
  claim result < flood.frontier.size
  claim every link in flood.frontier { urgency[flood.frontier[result].cell] <= urgency[link.cell] }

  var best: Size = 0
  for i, link in flood.frontier {
    invariant every other in flood.frontier[..i] {
      urgency[flood.frontier[best].cell] <= urgency[other.cell]
    }

    if urgency[link.cell] < urgency[flood.frontier[best].cell] { best = i }
  }

  least = urgency[flood.frontier[best].cell]

  // A stroke is never left while it can go on.
  can_continue =
    flood.frontier.any(link => urgency[link.cell] == least and continues_stroke(link, flood, lanes))
  var lowest: (Int, Int)? = none
  for i, link in flood.frontier {
    if urgency[link.cell] != least { continue }
    if can_continue and not continues_stroke(link, flood, lanes) { continue }
    cost = cost_of(link, flood, lanes)
    if lowest is some(so_far) and so_far <= cost { continue }
    (best, lowest) = (i, cost)
  }

  best
}

fn continues_stroke(link: Link, flood: Flood, lanes: [Lane]) -> Bool {
  link.parent == flood.order.size - 1 and share_lane(link.cell, flood.newest(), lanes)
}

fn share_lane(a: Cell, b: Cell, lanes: [Lane]) -> Bool {
  lanes[a] == lanes[b] and (lanes[a] != :furrow or grid.row_of(a) == grid.row_of(b))
}

// A stroke is best begun nearby, and at one end of its lane, so that it isn't cut in two.
fn cost_of(link: Link, flood: Flood, lanes: [Lane]) -> (Int, Int) {
  cell = link.cell
  ways_on =
    grid.neighbors(cell).count(it => flood.unreached.has(it) and share_lane(cell, it, lanes))
  (6 * Int(lanes[cell]) + 5 * ways_on + grid.steps_between(flood.newest(), cell), -link.parent)
}
