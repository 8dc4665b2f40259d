// The canvas, and the pointer on it.
import browser
import vectors { vec2 }
import ./frames
import ./picture/camera { Camera, frame_height, frame_width }
import ./picture/painter { Painter, Scene }
import ./picture/rocks
import ./rules/grid { Point }
import ./studio
import ./work

// A pointer that's held down. `offset` is from the ground under it to what it has hold of.
data Grip { pointer: Int, offset: Point }

var grip: Grip? = none
var canvas_width = 0

live scene = Scene { raking: work.plan, progress: work.progress, hint: studio.hint }

fn place_of(event: PointerEvent) -> Point { vec2(event.x, event.y) * (frame_width / event.width) }

// The point on the ground that a place in the picture stands for. On a stone, that's its foot.
fn target_at(place: Point) -> Point? {
  if studio.takes_stones and rocks.stone_at(studio.current.stones, place) is some(stone) {
    return grid.center_of(stone.cell)
  }

  ground = camera.ground_at(place)
  if grid.is_inside(ground) { ground } else { none }
}

fn press(event: PointerEvent) {
  if event.button != 0 or @grip is not none { return }
  target = target_at(place_of(event)) else return
  @grip = Grip { pointer: event.id, offset: target - camera.ground_at(place_of(event)) }
  studio.begin(grid.cell_under(target))
}

fn move(event: PointerEvent) {
  held = @grip else return studio.point_at(target_at(place_of(event)).map(grid.cell_under))
  if held.pointer != event.id { return }
  studio.point_at(grid.cell_under(camera.ground_at(place_of(event)) + held.offset))
}

fn release(event: PointerEvent, is_canceled: Bool) {
  if @grip?.pointer != event.id { return }
  @grip = none
  if is_canceled { studio.cancel() } else { studio.finish() }
  if event.touch { studio.point_at(none) }
}

fn measure(canvas: HTMLCanvasElement) {
  pixels = F64(canvas.client_width) * window.device_pixel_ratio
  @canvas_width = pixels.round().to_int_clamped(300, 2400)
}

// Paints on each frame while anything is changing, and otherwise sleeps.
fn keep_painted(canvas: HTMLCanvasElement) {
  measure(canvas)
  ResizeObserver(_ => measure(canvas)).observe(canvas)
  loop {
    width = @canvas_width
    canvas.width = width
    canvas.height = (F64(width) * frame_height / frame_width).round()
    var painter = Painter(canvas, Camera.overhead, @scene)
    var seconds = 0.0
    var last_frame: F64? = none
    while width == @canvas_width {
      shown = copy @scene
      painter.paint(shown, seconds)
      if not painter.is_moving() {
        await until @scene != shown or width != @canvas_width
        last_frame = none
      }

      seconds = await frames.next_frame(edit last_frame)
    }
  }
}

pub view Courtyard() {
  <canvas
    id="courtyard"
    role="img"
    aria-label="The courtyard"
    class.grasping={studio.hint is some(:grasp(_))}
    on.pointerdown={press(event)}
    on.pointermove={move(event)}
    on.pointerup={release(event, false)}
    on.pointercancel={release(event, true)}
    on.pointerleave={if @grip is none { studio.point_at(none) }}
    on.mount={await keep_painted(element)}
  ></canvas>
}
