// The tool that the player has chosen, and the cell that they're pointing at.
import ./picture/guides { Hint }
import ./rules/editor { Tool }
import ./rules/grid { Cell }
import ./rules/stones { Stone }
import ./seats
import ./studio

// What a press is for. Calling the gardener isn't an edit, so the editor never hears of it.
pub type Choice = arrange(Tool) | call

pub var choice: Choice = :arrange(:set(:leaning))
pub var cursor: Cell? = none

// Whether a press on a stone is meant for that stone, and not for the ground behind it.
pub live takes_stones = @choice is :arrange(:set(_) | :lay(:gravel)) | :call
pub live hint = hint_at_cursor()

fn hint_at_cursor() -> Hint? {
  if studio.editor.carried() is some(stone) { return Hint.grasp(stone) }
  cell = try @cursor
  garden = studio.current
  if @takes_stones and garden.stone_on(cell) is some(index) {
    stone = garden.stones[index]
    return if @choice == :call { Hint.single_out(stone) } else { Hint.grasp(stone) }
  }

  :arrange(:set(shape)) = @choice else return Hint.lay(cell)
  stone = Stone { shape, cell }
  if garden.refusal_of(stone) is none { Hint.set(stone) } else { Hint.refuse(stone) }
}

pub fn choose(choice: Choice) {
  studio.finish()
  @choice = choice
  seats.stand_up()
}

pub fn point_at(cell: Cell?) {
  @cursor = cell
  if cell is some(target) { studio.move_to(target) }
}

pub fn begin(tool: Tool, cell: Cell) {
  studio.begin(tool, cell)

  // A stone is carried by its middle, whichever of its cells it was picked up by.
  @cursor = studio.editor.carried()?.cell else cell
}
