// What the mouse, or a finger, does on the picture.
import vectors { vec2 }
import ./hand
import ./picture/camera { frame_width }
import ./picture/rocks
import ./picture/scenery
import ./rules/grid { Cell, Point }
import ./rules/stones { Stone }
import ./seats
import ./second_click
import ./studio
import ./work

// A pointer that's held down. `start` is the ground that was under it when it was pressed, and
// `stone` is the one that it was pressed on, until it goes on to clear the ground.
data Grip { pointer: Int, start: Point, stone: Stone? }

// A press that clears a stone can slip this far, and not clear the ground behind it.
const slip = grid.cell_width / 2.0

var grip: Grip? = none

fn place_of(event: PointerEvent) -> Point { vec2(event.x, event.y) * (frame_width / event.width) }

// The cell that a place in the picture stands for. On a stone, that's its foot.
fn target_at(place: Point) -> Cell? {
  if stone_at(place) is some(stone) { stone.cell } else { floor_at(place) }
}

// The stone that a press would take, by its body or by the ground that it covers.
fn stone_at(place: Point) -> Stone? {
  if not hand.takes_stones { return none }
  stones = studio.current.stones
  if rocks.stone_at(stones, place) is some(stone) { return stone }
  cell = try floor_at(place)
  stones.first_where(stone => stone.covers(cell))
}

fn floor_at(place: Point) -> Cell? {
  ground = camera.ground_at(place)
  if grid.is_inside(ground) { grid.cell_under(ground) } else { none }
}

pub fn press(event: PointerEvent) {
  if event.button != 0 or @grip is not none or seats.taken is not none { return }
  if second_click.is_on_vanished_button(event) { return }
  place = place_of(event)
  if scenery.seat_at(place) is some(seat) { return seats.sit(seat) }
  target = target_at(place) else return
  @grip = Grip { pointer: event.id, start: camera.ground_at(place), stone: stone_at(place) }
  match hand.choice {
    :arrange(tool) => hand.begin(tool, target)
    :call => work.call_to(target)
  }
}

pub fn move(event: PointerEvent) {
  if seats.taken is not none { return }
  held = @grip else return hover(place_of(event))
  if held.pointer != event.id { return }
  ground = camera.ground_at(place_of(event))
  stone = held.stone else return hand.point_at(grid.cell_under(ground))
  if studio.editor.carried() is not none {
    hand.point_at(grid.cell_under(grid.center_of(stone.cell) + ground - held.start))
  } else if (ground - held.start).length() > slip {
    @grip = Grip { ..held, stone: none }
    for point in [held.start, ground] { hand.point_at(grid.cell_under(point)) }
  }
}

// A stone that's being carried with the keys doesn't follow the mouse.
fn hover(place: Point) {
  if studio.editor.is_busy() { return }
  hand.point_at(target_at(place))
  seats.consider(scenery.seat_at(place))
}

pub fn leave() {
  seats.consider(none)
  if not studio.editor.is_busy() { hand.point_at(none) }
}

pub fn lose_focus() {
  studio.finish()
  leave()
}

pub fn release(event: PointerEvent, is_canceled: Bool) {
  if @grip?.pointer != event.id { return }
  @grip = none
  if is_canceled { studio.cancel() } else { studio.finish() }
  if event.touch { hand.point_at(none) }
}
