// Gathers the page's state into a scene, and keeps that painted on the canvas.
import browser
import ./display
import ./frames
import ./hand
import ./picture/camera { Camera, frame_height, frame_width }
import ./picture/guides { SightLine }
import ./picture/handiwork
import ./picture/painter { Painter, Scene }
import ./seats
import ./studio
import ./work

live viewpoint = if seats.taken is some(seat) {
  camera.from_seat(seat, studio.current.stones)
} else {
  Camera.overhead
}

live shares_finished = handiwork.shares_finished(work.plan, work.progress)
live dots_ahead = if seats.taken is none { guides.dots_ahead(work.plan, work.progress) } else { [] }
live sight_lines = lines_to_show()

live scene = Scene {
  garden: studio.current,
  worked_on: work.worked_on,
  shares_finished: @shares_finished,
  trodden: work.trodden,
  growth: work.growth,
  pose: work.pose,
  marked: work.marks,
  dots_ahead: @dots_ahead,
  hint: hand.hint,
  sight_lines: @sight_lines,
}

// Pointing at a seat shows all its lines. Pointing at the garden shows just those that are blocked.
fn lines_to_show() -> List<SightLine> {
  if seats.taken is not none { return [] }
  lines = studio.survey.sights.flat_map(sight => guides.sight_lines(sight, studio.current.stones))
  if seats.considered is some(seat) { return lines.filter(line => line.seat == seat) }
  lines.filter(line => hand.cursor is not none and not line.is_seen)
}

// The layers are only good for one size and one viewpoint, and a reset of the browser's graphics
// wipes them all, along with their pens' settings.
live framing = (display.canvas_width, @viewpoint, display.graphics_resets)

pub fn keep_painted(canvas: HTMLCanvasElement) {
  display.watch(canvas)
  loop {
    canvas.width = display.canvas_width
    canvas.height = (F64(display.canvas_width) * frame_height / frame_width).round()
    await paint_until_reframed(Painter(canvas, @viewpoint, @scene))
  }
}

// Paints on each frame while anything is changing, and otherwise sleeps.
fn paint_until_reframed(take first: Painter) {
  var painter = first, seconds = 0.0
  var last_frame: F64? = none
  framed = copy @framing
  while @framing == framed {
    shown = copy @scene
    painter.paint(shown, seconds)
    if not painter.is_moving() and work.phase != :raking {
      await until @scene != shown or @framing != framed
      last_frame = none
    }

    seconds = await frames.next_frame(edit last_frame)
  }
}
