// The canvas, and the pointer on it.
import browser
import vectors { vec2 }
import ./frames
import ./hand
import ./keyboard
import ./picture/camera { Camera, frame_height, frame_width }
import ./picture/marks { SightLine }
import ./picture/painter { Painter, Scene }
import ./picture/rocks
import ./picture/scenery
import ./rules/grid { Cell, Point }
import ./rules/stones { Stone }
import ./seats
import ./second_click
import ./studio
import ./work

// A pointer that's held down. `start` is the ground that was under it when it was pressed, and
// `stone` is the one that it was pressed on, until it goes on to clear the ground.
data Grip { pointer: Int, start: Point, stone: Stone? }

// A press that clears a stone can slip this far, and not clear the ground behind it.
const slip = grid.cell_width / 2.0

var grip: Grip? = none
var canvas_width = 0
var graphics_resets = 0
var is_zoomed_in = false

live viewpoint = if seats.taken is some(seat) {
  camera.from_seat(seat, studio.current.stones)
} else {
  Camera.overhead
}

live sight_lines = lines_to_show()

live scene = Scene {
  garden: studio.current,
  raking: work.plan,
  worked_on: work.worked_on,
  progress: work.progress,
  trodden: work.trodden,
  pose: work.pose,
  growth: work.growth,
  marked: work.marks,
  hint: hand.hint,
  sight_lines: @sight_lines,
}

// Pointing at a seat shows all its lines. Pointing at the garden shows just those that are blocked.
fn lines_to_show() -> List<SightLine> {
  if seats.taken is not none { return [] }
  lines = studio.survey.sights.flat_map(sight => marks.sight_lines(sight, studio.current.stones))
  if seats.considered is some(seat) { return lines.filter(line => line.seat == seat) }
  lines.filter(line => hand.cursor is not none and not line.is_seen)
}

fn place_of(event: PointerEvent) -> Point { vec2(event.x, event.y) * (frame_width / event.width) }

// The cell that a place in the picture stands for. On a stone, that's its foot.
fn target_at(place: Point) -> Cell? {
  if stone_at(place) is some(stone) { stone.cell } else { floor_at(place) }
}

// The stone that a press would take, by its body or by the ground that it covers.
fn stone_at(place: Point) -> Stone? {
  if not hand.takes_stones { return none }
  stones = studio.current.stones
  if rocks.stone_at(stones, place) is some(stone) { return stone }
  cell = try floor_at(place)
  stones.first_where(stone => stone.covers(cell))
}

fn floor_at(place: Point) -> Cell? {
  ground = camera.ground_at(place)
  if grid.is_inside(ground) { grid.cell_under(ground) } else { none }
}

fn press(event: PointerEvent) {
  if event.button != 0 or @grip is not none or seats.taken is not none { return }
  if second_click.is_on_vanished_button(event) { return }
  place = place_of(event)
  if scenery.seat_at(place) is some(seat) { return seats.sit(seat) }
  target = target_at(place) else return
  @grip = Grip { pointer: event.id, start: camera.ground_at(place), stone: stone_at(place) }
  match hand.choice {
    :arrange(tool) => hand.begin(tool, target)
    :call => work.call_to(target)
  }
}

fn move(event: PointerEvent) {
  if seats.taken is not none { return }
  held = @grip else return hover(place_of(event))
  if held.pointer != event.id { return }
  ground = camera.ground_at(place_of(event))
  stone = held.stone else return hand.point_at(grid.cell_under(ground))
  if studio.editor.carried() is not none {
    hand.point_at(grid.cell_under(grid.center_of(stone.cell) + ground - held.start))
  } else if (ground - held.start).length() > slip {
    @grip = Grip { ..held, stone: none }
    for point in [held.start, ground] { hand.point_at(grid.cell_under(point)) }
  }
}

// A stone that's being carried with the keys doesn't follow the mouse.
fn hover(place: Point) {
  if studio.editor.is_busy() { return }
  hand.point_at(target_at(place))
  seats.consider(scenery.seat_at(place))
}

fn leave() {
  seats.consider(none)
  if not studio.editor.is_busy() { hand.point_at(none) }
}

fn lose_focus() {
  studio.finish()
  leave()
}

fn release(event: PointerEvent, is_canceled: Bool) {
  if @grip?.pointer != event.id { return }
  @grip = none
  if is_canceled { studio.cancel() } else { studio.finish() }
  if event.touch { hand.point_at(none) }
}

task follow_zoom {
  viewport = window.visual_viewport else return
  @is_zoomed_in = viewport.scale > 1.0
  viewport.on_resize(_ => @is_zoomed_in = viewport.scale > 1.0)
}

fn measure(canvas: HTMLCanvasElement) {
  pixels = F64(canvas.client_width) * window.device_pixel_ratio
  @canvas_width = pixels.round().to_int_clamped(300, 2400)
}

// The layers are only good for one size and one viewpoint, and a reset of the browser's graphics
// wipes them all, along with their pens' settings.
live framing = (@canvas_width, @viewpoint, @graphics_resets)

fn keep_painted(canvas: HTMLCanvasElement) {
  measure(canvas)
  ResizeObserver(_ => measure(canvas)).observe(canvas)

  // Zooming, or moving to another screen, can change the pixels and leave the size as it was.
  window.on_resize(_ => measure(canvas))
  canvas.on_contextrestored(_ => @graphics_resets += 1)
  loop {
    canvas.width = @canvas_width
    canvas.height = (F64(@canvas_width) * frame_height / frame_width).round()
    await paint_until_reframed(Painter(canvas, @viewpoint, @scene))
  }
}

// Paints on each frame while anything is changing, and otherwise sleeps.
fn paint_until_reframed(take first: Painter) {
  var painter = first, seconds = 0.0
  var last_frame: F64? = none
  framed = copy @framing
  while @framing == framed {
    shown = copy @scene
    painter.paint(shown, seconds)
    if not painter.is_moving() and work.phase != :raking {
      await until @scene != shown or @framing != framed
      last_frame = none
    }

    seconds = await frames.next_frame(edit last_frame)
  }
}

pub view Courtyard() {
  <canvas
    id="courtyard"
    role="application"
    tabindex="0"
    on.keydown={keyboard.press_on_courtyard(event)}
    on.blur={lose_focus()}
    aria-label={
      if seats.taken is some(seat) {
        "The courtyard, from the {seat.name} seat"
      } else {
        "The courtyard"
      }
    }
    class.inviting={seats.taken is none and seats.considered is not none}
    class.grasping={hand.hint is some(:grasp(_))}
    class.zoomed={@is_zoomed_in}
    on.pointerdown={press(event)}
    on.pointermove={move(event)}
    on.pointerup={release(event, false)}
    on.pointercancel={release(event, true)}
    on.pointerleave={leave()}
    on.mount={await keep_painted(element)}
  ></canvas>
  <p class="cursor sr-only" aria-live="polite">{hand.cursor.map(keyboard.describe) else ""}</p>
}
