// Spreading out from one cell to all that can be reached from it.
import ./grid { Cell, touches }

// A cell, and the position in the flood's order of a neighbor that was reached before it.
pub data Link { cell: Cell, parent: Size }

// The caller decides which cell of the frontier comes next. Whatever it chooses, each cell is
// joined to the start through cells that came before it.
pub type Flood {
  open: ProofOnly<Set<Cell>>,
  pub readonly unreached: Set<Cell>,
  pub readonly order: List<Link>,
  pub readonly frontier: List<Link>,
}
  claim @order.size > 0
  claim every i in 1..@order.size {
    @order[i].parent < i and touches(@order[i].cell, @order[@order[i].parent].cell)
  }
  // Every open cell is either unreached, or is in the order just once.
  claim every link in @order { @open.has(link.cell) and not @unreached.has(link.cell) }
  claim every cell: Cell {
    @open.has(cell) == (@unreached.has(cell) or any link in @order { link.cell == cell })
  }
  claim every i in 0..@order.size {
    every j in 0..i { @order[i].cell != @order[j].cell }
  }
  // The frontier is just the unreached cells that touch a reached one.
  claim every link in @frontier {
    @unreached.has(link.cell)
      and link.parent < @order.size
      and touches(link.cell, @order[link.parent].cell)
  }
  claim every reached in @order {
    every cell: Cell {
      if touches(reached.cell, cell) and @unreached.has(cell) {
        any link in @frontier { link.cell == cell }
      }
    }
  }

pub fn Flood.new(open: Set<Cell>, start: Cell) -> Flood {
  require open.has(start)
  claim result.spreads(open, start)

  var unreached = copy open
  unreached.swap_remove(start)
  frontier = links_from(start, 0, unreached)
  Flood { open: proof_only(open), unreached, order: [Link { cell: start, parent: 0 }], frontier }
}

pub spec fn Flood.spreads(self, open: Set<Cell>, start: Cell) -> Bool {
  @order[0].cell == start and every cell: Cell { @open.has(cell) == open.has(cell) }
}

pub fn Flood.is_done(self) -> Bool { @frontier.is_empty() }

// Reaches the cell at this position in the frontier.
pub fn Flood.advance(edit self, choice: Size) {
  proved require choice < @frontier.size
  claim @order == old @order + [old @frontier[choice]]
  claim identical(@open, old @open) and @unreached.size < old @unreached.size

  next = copy @frontier[choice]
  @unreached.swap_remove(next.cell)
  @frontier.retain(link => link.cell != next.cell)
  @frontier.append(links_from(next.cell, @order.size, @unreached))
  @order.push(next)
}

fn links_from(from: Cell, parent: Size, unreached: Set<Cell>) -> List<Link> {
  claim every link in result {
    link.parent == parent and unreached.has(link.cell) and touches(link.cell, from)
  }

  claim every cell: Cell {
    if touches(from, cell) and unreached.has(cell) {
      any link in result { link.cell == cell }
    }
  }

  grid.neighbors(from).filter(cell => unreached.has(cell)).map(cell => Link { cell, parent })
}

// Spreads as far as it can, to the nearest cells first.
pub fn spread(open: Set<Cell>, start: Cell) -> Flood {
  require open.has(start)
  claim result.spreads(open, start) and result.is_done()
  claim terminates

  var flood = Flood(open, start)
  while not flood.is_done() {
    decreases flood.unreached.size

    flood.advance(0)
  }

  flood
}

pub fn Flood.cells(self) -> List<Cell> { @order.map(link => link.cell) }

// Whether each cell touches the one before it.
pub spec fn is_walk(cells: [Cell]) -> Bool {
  every i in 1..cells.size { touches(cells[i - 1], cells[i]) }
}

// The shortest walk over open cells between two positions in the order, with both its ends. There
// is one as long as all the cells up to those two are open, since they're joined through the start.
pub fn Flood.walk_between(self, open: Set<Cell>, from: Size, to: Size) -> List<Cell> {
  proved require from < @order.size and to < @order.size
  proved require every i in 0..=max(from, to) { open.has(@order[i].cell) }
  claim result.first() == @order[from].cell and result.last() == @order[to].cell
  claim is_walk(result) and every cell in result { open.has(cell) }
  claim terminates

  var search = Flood(open, @order[to].cell)
  while search.newest() != @order[from].cell {
    invariant search.spreads(open, @order[to].cell)
    invariant search.newest() == @order[from].cell or search.unreached.has(@order[from].cell)
    decreases search.unreached.size

    prove not search.is_done() by {
      goes_with_start(self, search, from)
      goes_with_start(self, search, to)
    }

    search.advance(0)
  }

  search.walk_back()
}

pub fn Flood.newest(self) -> Cell { @order[@order.size - 1].cell }

// The walk from the newest cell back to the start.
pub fn Flood.walk_back(self) -> List<Cell> {
  claim result.first() == @newest() and result.last() == @order[0].cell
  claim is_walk(result) and every cell in result { @open.has(cell) }
  claim terminates

  var at = @order.size - 1
  var cells: List<Cell> = [@newest()]
  while at > 0 {
    invariant cells.first() == @newest() and cells.last() == @order[at].cell
    decreases at

    at = @order[at].parent
    cells.push(@order[at].cell)
  }

  cells
}

// A finished search has either both a cell of the flood and the flood's start, or neither.
proof fn goes_with_start(flood: Flood, search: Flood, at: Size) {
  require at < flood.order.size and every i in 0..=at { search.open.has(flood.order[i].cell) }
  claim if search.is_done() {
    search.unreached.has(flood.order[at].cell) == search.unreached.has(flood.order[0].cell)
  }

  decreases at

  if at > 0 { goes_with_start(flood, search, flood.order[at].parent) }
}

// A flood holds the end of every walk from its start over open cells that keeps off its frontier.
pub proof fn holds_every_walk(flood: Flood, open: Set<Cell>, walk: [Cell]) {
  require walk.size > 0 and flood.spreads(open, walk[0])
  require every link in flood.frontier {
    every cell in walk { cell != link.cell }
  }

  require is_walk(walk) and every cell in walk { open.has(cell) }
  claim any link in flood.order { link.cell == walk[walk.size - 1] }

  if walk.size > 1 { holds_every_walk(flood, open, walk[..walk.size - 1]) }
}
