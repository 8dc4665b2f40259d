// Changing a garden by gestures. Each gesture is one step to undo, however far it goes.
import extra/undo
import ./garden { Cover, Garden }
import ./grid { Cell }
import ./stones { Shape, Stone }

// Laying gravel is how things are cleared away.
pub type Tool = set(Shape) | lay(Cover)

// `carrying` has the stone's position in the garden's list. `laying` has the cell that the stroke
// has got to, or none if all it has done is take away a stone, whose foot may be far from the hand.
type Motion = carrying(Size) | laying(Cover, Cell?)
data Gesture { before: Garden, motion: Motion }

pub type Editor { pub readonly garden: Garden, history: undo.History<Garden>, gesture: Gesture? }
  // A stone that's being carried is in the garden.
  claim if @gesture?.motion is some(:carrying(index)) { index < @garden.stones.size }
  // No gesture changes ground that a stone was hiding when it began.
  claim if @gesture is some(gesture) { spares_hidden_ground(gesture.before, @garden) }

spec fn spares_hidden_ground(before: Garden, after: Garden) -> Bool {
  every cell: Cell {
    if any stone in before.stones { stone.covers(cell) } {
      after.covers[cell] == before.covers[cell]
    }
  }
}

// The garden as it was before the gesture that's under way, if there is one.
pub spec fn Editor.settled(self) -> Garden { @gesture?.before else @garden }

// A garden is small, so there's room to keep far more steps than anyone will take.
pub fn Editor.new(take garden: Garden) -> Editor {
  Editor { garden, history: undo.History<Garden>.new(max_steps: 100_000), gesture: none }
}

pub fn Editor.is_busy(self) -> Bool { @gesture is not none }
pub fn Editor.can_undo(self) -> Bool { @history.can_undo() }
pub fn Editor.can_redo(self) -> Bool { @history.can_redo() }

pub fn Editor.carried(self) -> Stone? {
  claim never panics

  :carrying(index) = (try @gesture).motion else return none
  @garden.stones[index]
}

// A stone tool picks up the stone that's there, or else sets a new one, which may be refused.
pub fn Editor.begin(edit self, tool: Tool, cell: Cell) {
  claim @settled() == old @garden and @is_busy() == succeeds

  @finish()
  before = copy @garden
  match tool {
    :set(shape) => {
      index = @garden.stone_on(cell) else before.stones.size
      if index == before.stones.size { @garden.set_stone(Stone { shape, cell }) }
      @gesture = Gesture { before, motion: :carrying(index) }
    }
    :lay(cover) => {
      lay(edit @garden, before, cell, cover)
      reached = if @garden.stones == before.stones { some(cell) } else { none }
      @gesture = Gesture { before, motion: :laying(cover, reached) }
    }
  }
}

// A stone that has no room at this cell stays where it last had some.
pub fn Editor.move_to(edit self, cell: Cell) {
  claim @settled() == old @settled() and @is_busy() == old @is_busy()

  edit gesture = @gesture else return
  match copy gesture.motion {
    :carrying(index) => @garden.move_stone(index, cell)
    :laying(cover, last) => {
      line: List<Cell> = if last is some(from) { grid.line_between(from, cell) } else { [cell] }
      for passed in line { lay(edit @garden, gesture.before, passed, cover) }
      gesture.motion = :laying(cover, cell)
    }
  }
}

// Clearing takes away a stone first, and leaves what was under it for another gesture.
fn lay(edit garden: Garden, before: Garden, cell: Cell, cover: Cover) {
  if cover == :gravel { _ = garden.lift_stone(cell) }
  if before.stone_on(cell) is none { garden.lay(cell, cover) }
}

pub fn Editor.finish(edit self) {
  claim @garden == old @garden and not @is_busy()

  gesture = @gesture.take() else return
  if gesture.before != @garden { @history.record(gesture.before) }
}

pub fn Editor.cancel(edit self) {
  claim @garden == old @settled() and not @is_busy()

  if @gesture.take() is some(gesture) { @garden = gesture.before }
}

// In the middle of a gesture, this takes back just that gesture.
pub fn Editor.undo(edit self) {
  claim if old @is_busy() { @garden == old @settled() }

  if @is_busy() { @cancel() } else { @history.undo(edit @garden) }
}

pub fn Editor.redo(edit self) {
  @cancel()
  @history.redo(edit @garden)
}

pub fn Editor.start_over(edit self, garden: Garden) {
  @finish()
  if garden != @garden { @history.record(replace(edit @garden, garden)) }
}
