// What the player has set in the courtyard.
import ./grid { Cell, cell_count, gate }
import ./stones { Stone }

// As many as there are at Ryōan-ji.
pub const max_stones = 15

// What lies on a cell. A stone stands on top of it.
pub type Cover = gravel | moss | slab

pub table Refusal | message: Str {
  too_many        | "Fifteen stones are as many as this garden holds."
  blocks_gate     | "The gardener needs the gate's threshold kept clear."
  against_wall    | "That stone is too wide to stand so near the edge."
  crowded         | "There's another stone in the way."
}

pub type Garden { pub readonly covers: List<Cover>, pub readonly stones: List<Stone> }
  claim @covers.size == cell_count and @stones.size <= max_stones
  // The gardener can always stand at the gate.
  claim @covers[gate] == :slab
  claim every stone in @stones { not stone.covers(gate) }
  // No wide stone stands at an edge. A narrow one may, though it's a little wider than its cell.
  claim every stone in @stones { stone.is_clear_of_walls() }
  // No two stones share a cell.
  claim every i, a in @stones {
    every j, b in @stones { i == j or not a.overlaps(b) }
  }

pub fn Garden.new() -> Garden {
  claim result.stones.is_empty()
  claim every cell: Cell { cell == gate or result.covers[cell] == :gravel }

  var covers = List.filled(cell_count, Cover.gravel)
  covers[gate] = :slab
  Garden { covers, stones: [] }
}

// Unlike `==`, this ignores the order in which the stones were set, which doesn't show.
pub fn Garden.is_same_as(self, other: Garden) -> Bool {
  claim result
    == (@covers == other.covers
      and every stone: Stone { @stones.has(stone) == other.stones.has(stone) })

  @covers == other.covers
    and @stones.all(stone => other.stones.has(stone))
    and other.stones.all(stone => @stones.has(stone))
}

// The position in `stones` of the one that covers a cell.
pub fn Garden.stone_on(self, cell: Cell) -> Size? { @stones.find_where(it => it.covers(cell)) }

// A cell under a stone stands for that stone's middle cell, and any other for itself.
pub fn Garden.middle_of(self, cell: Cell) -> Cell {
  claim every stone in @stones {
    if stone.covers(cell) { result == stone.cell }
  }

  claim result == cell or any stone in @stones { stone.covers(cell) }

  @stones.first_where(stone => stone.covers(cell))?.cell else cell
}

// Whether a cell has this cover, and no stone on top.
pub fn Garden.shows(self, cell: Cell, cover: Cover) -> Bool {
  @covers[cell] == cover and not @stones.any(stone => stone.covers(cell))
}

pub fn Garden.is_walkable(self, cell: Cell) -> Bool {
  claim result == (@covers[cell] != :moss and every stone in @stones { not stone.covers(cell) })

  @shows(cell, :gravel) or @shows(cell, :slab)
}

// Does nothing on the threshold, or under a stone.
pub fn Garden.lay(edit self, cell: Cell, cover: Cover) {
  spec is_bare = cell != gate and every stone in old @stones { not stone.covers(cell) }
  claim @covers == if is_bare { (old @covers).with_item_at(cell, cover) } else { old @covers }
  claim @stones == old @stones

  if cell != gate and @stone_on(cell) is none { @covers[cell] = cover }
}

// Whether a stone may stand among these others.
pub spec fn has_room(stone: Stone, others: [Stone]) -> Bool {
  stone.is_clear_of_walls()
    and not stone.covers(gate)
    and every other in others { not other.overlaps(stone) }
}

// Why a stone can't be added, or none if it can.
pub fn Garden.refusal_of(self, stone: Stone) -> Refusal? {
  if @stones.size == max_stones { return Refusal.too_many }
  if stone.covers(gate) { return Refusal.blocks_gate }
  if not stone.is_clear_of_walls() { return Refusal.against_wall }
  if @stones.any(other => other.overlaps(stone)) { return Refusal.crowded }
  none
}

pub fn Garden.set_stone(edit self, stone: Stone) {
  claim succeeds == ((old @stones).size < 15 and has_room(stone, old @stones))
  claim if fails { identical(self, old self) } else { @stones == old @stones + [stone] }
  claim @covers == old @covers

  if @refusal_of(stone) is some(refusal) { fail refusal }
  @stones.push(stone)
}

// Moves the stone at this position in `stones`, unless there's no room for it there.
pub fn Garden.move_stone(edit self, index: Size, cell: Cell) {
  require index < @stones.size
  spec wanted = Stone { ..(old @stones)[index], cell }
  spec fits = has_room(wanted, (old @stones).without(index))
  claim @stones == if fits { (old @stones).with_item_at(index, wanted) } else { old @stones }
  claim @covers == old @covers

  moved = Stone { shape: @stones[index].shape, cell }
  var others = copy self
  _ = others.stones.remove(index)
  if others.refusal_of(moved) is none { @stones[index] = moved }
}

// Takes away the stone that covers a cell, if there is one.
pub fn Garden.lift_stone(edit self, cell: Cell) -> Stone? {
  claim @stones == (old @stones).filter(stone => not stone.covers(cell))
  claim result == (old @stones).first_where(stone => stone.covers(cell))
  claim @covers == old @covers

  @stones.remove(try @stone_on(cell))
}
