// Spreading out from one cell to all that can be reached from it.
import ./grid { Cell, touches }

// A cell, and the position in the flood's order of a neighbor that was reached before it.
pub data Link { cell: Cell, parent: Size }

// The caller decides which cell of the frontier comes next. Whatever it chooses, each cell is
// joined to the start through cells that came before it.
pub type Flood {
  open: ProofOnly<Set<Cell>>,
  pub readonly unreached: Set<Cell>,
  pub readonly order: List<Link>,
  pub readonly frontier: List<Link>,
}
  claim @order.size > 0
  claim every i in 1..@order.size {
    @order[i].parent < i and touches(@order[i].cell, @order[@order[i].parent].cell)
  }
  // Every open cell is either unreached, or is in the order just once.
  claim every link in @order { @open.has(link.cell) and not @unreached.has(link.cell) }
  claim every cell: Cell {
    @open.has(cell) == (@unreached.has(cell) or any link in @order { link.cell == cell })
  }
  claim every i in 0..@order.size {
    every j in 0..i { @order[i].cell != @order[j].cell }
  }
  // The frontier is just the unreached cells that touch a reached one.
  claim every link in @frontier {
    @unreached.has(link.cell)
      and link.parent < @order.size
      and touches(link.cell, @order[link.parent].cell)
  }
  claim every reached in @order {
    every cell: Cell {
      if touches(reached.cell, cell) and @unreached.has(cell) {
        any link in @frontier { link.cell == cell }
      }
    }
  }

pub fn Flood.new(open: Set<Cell>, start: Cell) -> Flood {
  require open.has(start)
  claim result.spreads(open, start)

  var unreached = copy open
  unreached.swap_remove(start)
  frontier = links_from(start, 0, unreached)
  Flood { open: proof_only(open), unreached, order: [Link { cell: start, parent: 0 }], frontier }
}

pub spec fn Flood.spreads(self, open: Set<Cell>, start: Cell) -> Bool {
  @order[0].cell == start and every cell: Cell { @open.has(cell) == open.has(cell) }
}

pub fn Flood.is_done(self) -> Bool { @frontier.is_empty() }

// Reaches the cell at this position in the frontier.
pub fn Flood.advance(edit self, choice: Size) {
  require choice < @frontier.size
  claim @order == old @order + [old @frontier[choice]]
  claim identical(@open, old @open) and @unreached.size < old @unreached.size

  next = copy @frontier[choice]
  @unreached.swap_remove(next.cell)
  @frontier.retain(link => link.cell != next.cell)
  @frontier.append(links_from(next.cell, @order.size, @unreached))
  @order.push(next)
}

fn links_from(from: Cell, parent: Size, unreached: Set<Cell>) -> List<Link> {
  claim every link in result {
    link.parent == parent and unreached.has(link.cell) and touches(link.cell, from)
  }

  claim every cell: Cell {
    if touches(from, cell) and unreached.has(cell) {
      any link in result { link.cell == cell }
    }
  }

  grid.neighbors(from).filter(cell => unreached.has(cell)).map(cell => Link { cell, parent })
}

// Spreads as far as it can, to the nearest cells first.
pub fn spread(open: Set<Cell>, start: Cell) -> Flood {
  require open.has(start)
  claim result.spreads(open, start) and result.is_done()
  claim terminates

  var flood = Flood(open, start)
  while not flood.is_done() {
    invariant flood.spreads(open, start)
    decreases flood.unreached.size

    flood.advance(0)
  }

  flood
}

pub fn Flood.position_of(self, cell: Cell) -> Size? { @order.find_where(link => link.cell == cell) }
pub fn Flood.cells(self) -> List<Cell> { @order.map(link => link.cell) }
