// The garden that's being arranged, and the player's hand in it.
import widgets/toasts
import ./picture/marks { Hint }
import ./rules/editor { Editor, Tool }
import ./rules/garden { Garden }
import ./rules/grid { Cell }
import ./rules/requests
import ./rules/sight { Seat }
import ./rules/starter
import ./rules/stones { Stone }

pub var editor = Editor(starter.garden())
pub var tool: Tool = :set(:leaning)

// The cell that the player is pointing at.
pub var cursor: Cell? = none

// The seat that the player is sitting in, and the one that they're only pointing at.
pub var seat: Seat? = none
pub var considered_seat: Seat? = none

pub live current = @editor.garden
pub live survey = requests.survey(@current)
pub live hint = hint_at_cursor()

fn hint_at_cursor() -> Hint? {
  if @editor.carried() is some(stone) { return Hint.grasp(stone) }
  cell = try @cursor
  if @takes_stones and @current.stone_on(cell) is some(index) {
    return Hint.grasp(@current.stones[index])
  }

  :set(shape) = @tool else return Hint.lay(cell)
  stone = Stone { shape, cell }
  if @current.refusal_of(stone) is none { Hint.set(stone) } else { Hint.refuse(stone) }
}

// Whether a press on a stone is meant for that stone, and not for the ground behind it.
pub live takes_stones = @tool is :set(_) | :lay(:gravel)

pub fn choose(tool: Tool) {
  finish()
  @tool = tool
  stand_up()
}

pub fn sit(seat: Seat) {
  finish()
  @seat = seat
  @cursor = none
}

pub fn stand_up() { @seat = none }
pub fn consider(seat: Seat?) { @considered_seat = seat }

pub fn point_at(cell: Cell?) {
  @cursor = cell
  if cell is some(target) { @editor.move_to(target) }
}

pub fn begin(cell: Cell) {
  @cursor = cell
  @editor.begin(@tool, cell) catch refusal { toasts.show(refusal.message) }
}

pub fn finish() { @editor.finish() }
pub fn cancel() { @editor.cancel() }
pub fn undo() { @editor.undo() }
pub fn redo() { @editor.redo() }
pub fn start_over() { @editor.start_over(Garden()) }
