// What the player has set in the courtyard.
import ./grid { Cell, cell_count, gate }
import ./stones { Stone }

// As many as there are at Ryōan-ji.
pub const max_stones = 15

// What lies on a cell. A stone stands on top of it.
pub type Cover = gravel | moss | slab

pub table Refusal | message: Str {
  too_many        | "Fifteen stones are as many as this garden holds."
  blocks_gate     | "The gardener needs the gate's threshold kept clear."
  against_wall    | "That stone is too wide to stand so near the edge."
  crowded         | "There's another stone in the way."
}

pub type Garden { pub readonly covers: List<Cover>, pub readonly stones: List<Stone> }
  claim @covers.size == cell_count and @stones.size <= max_stones
  // The gardener can always stand at the gate.
  claim @covers[gate] == :slab
  claim every stone in @stones { not stone.covers(gate) }
  // No two stones share a cell.
  claim every i, a in @stones {
    every j, b in @stones { i == j or not a.overlaps(b) }
  }

pub fn Garden.new() -> Garden {
  var covers = List.filled(cell_count, Cover.gravel)
  covers[gate] = :slab
  Garden { covers, stones: [] }
}

// The position in `stones` of the one that covers a cell.
pub fn Garden.stone_on(self, cell: Cell) -> Size? { @stones.find_where(it => it.covers(cell)) }

// Whether a cell has this cover, and no stone on top.
pub fn Garden.shows(self, cell: Cell, cover: Cover) -> Bool {
  @covers[cell] == cover and not @stones.any(stone => stone.covers(cell))
}

pub fn Garden.is_walkable(self, cell: Cell) -> Bool { @shows(cell, :gravel) or @shows(cell, :slab) }

// Does nothing on the threshold, or under a stone.
pub fn Garden.lay(edit self, cell: Cell, cover: Cover) {
  if cell != gate and @stone_on(cell) is none { @covers[cell] = cover }
}

// Why a stone can't be added, or none if it can.
pub fn Garden.refusal_of(self, stone: Stone) -> Refusal? {
  if @stones.size == max_stones { return Refusal.too_many }
  if stone.covers(gate) { return Refusal.blocks_gate }
  if not stone.is_clear_of_walls() { return Refusal.against_wall }
  if @stones.any(other => other.overlaps(stone)) { return Refusal.crowded }
  none
}

pub fn Garden.set_stone(edit self, stone: Stone) {
  claim if fails { identical(self, old self) } else { @stones == old @stones + [stone] }

  if @refusal_of(stone) is some(refusal) { fail refusal }
  @stones.push(stone)
}

// Moves the stone at this position in `stones`, unless there's no room for it there.
pub fn Garden.move_stone(edit self, index: Size, cell: Cell) {
  require index < @stones.size

  moved = Stone { shape: @stones[index].shape, cell }
  var others = copy self
  _ = others.stones.remove(index)
  if others.refusal_of(moved) is none { @stones[index] = moved }
}

// Takes away the stone that covers a cell, if there is one.
pub fn Garden.lift_stone(edit self, cell: Cell) -> Stone? { @stones.remove(try @stone_on(cell)) }
