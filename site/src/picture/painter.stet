// Puts the whole picture together, and keeps the parts that seldom change on layers of their own.
import browser
import ../rules/garden { Garden }
import ./brush { Brush, floor }
import ./camera { Camera }
import ./gravel
import ./marks { Hint }
import ./pattern { Pattern }
import ./planting
import ./rocks
import ./scenery

// All that the picture depends on.
pub data Scene { garden: Garden, hint: Hint? }

// How long the pattern takes to settle round a change.
const reforming_seconds = 0.55

pub type Painter {
  screen: Brush,
  scenery: Brush,
  gravel: Brush,
  planting: Brush,
  grain: HTMLCanvasElement,
  garden: Garden,
  pattern: Pattern,
  shown_pattern: Pattern,
  reforming_left: F64 = 0.0,
}

pub fn Painter.new(canvas: HTMLCanvasElement, camera: Camera, garden: Garden) -> Painter {
  screen = Brush(canvas, camera)
  pattern = Pattern.of(garden)
  painter = Painter {
    screen,
    scenery: screen.new_layer(),
    gravel: ground_layer(screen),
    planting: ground_layer(screen),
    grain: gravel.grain_tile(),
    garden,
    pattern,
    shown_pattern: pattern,
  }

  scenery.paint(painter.scenery)
  painter.plant()
  gravel.paint_smooth(painter.gravel, pattern.lines())
  painter
}

// A layer on which nothing can be painted outside the courtyard's floor.
fn ground_layer(screen: Brush) -> Brush {
  layer = screen.new_layer()
  layer.trace_ground(floor())
  layer.pen.clip()
  layer
}

// Whether the picture would go on changing, even if the scene stayed the same.
pub fn Painter.is_moving(self) -> Bool { @reforming_left > 0.0 }

// `seconds` have passed since the last picture.
pub fn Painter.paint(edit self, scene: Scene, seconds: F64) {
  if scene.garden != @garden {
    @garden = scene.garden
    @pattern = Pattern.of(@garden)
    @reforming_left = reforming_seconds
    @plant()
  }

  if @is_moving() { @reform(seconds) }
  for layer in [@scenery, @gravel, @planting] { @screen.lay_over(layer) }
  if scene.hint is some(hint) { marks.paint_place(@screen, hint) }
  @paint_standing(scene)
  if scene.hint is some(hint) { marks.paint_ghost(@screen, hint) }
}

fn Painter.plant(self) {
  @planting.clear()
  gravel.paint_grain(@planting, @grain)
  planting.paint(@planting, @garden)
}

// The lines move quickly at first, and slow as they arrive.
fn Painter.reform(edit self, seconds: F64) {
  left = max(@reforming_left - seconds, 0.0)
  @shown_pattern = @shown_pattern.toward(@pattern, 1.0 - (left / @reforming_left).powi(3))
  @reforming_left = left
  gravel.paint_smooth(@gravel, @shown_pattern.lines())
}

fn Painter.paint_standing(self, scene: Scene) {
  for stone in rocks.farthest_first(scene.garden.stones, @screen.camera) {
    rocks.paint(@screen, stone)
  }
}
