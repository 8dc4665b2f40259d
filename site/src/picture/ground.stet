// The layer of smooth gravel for one garden. It's brought up to date by painting just what's new.
import ../rules/garden { Garden }
import ../rules/route { Step }
import ./brush { Brush }
import ./footprints
import ./gravel
import ./pattern { Pattern }

// How long the pattern takes to settle round a change.
const reforming_seconds = 0.55

pub type Ground {
  pub readonly layer: Brush,
  garden: Garden,
  pattern: Pattern,
  sketch: Pattern,
  reforming_left: F64 = 0.0,
  steps_painted: Int = 0,
}

pub fn Ground.new(screen: Brush, garden: Garden) -> Ground {
  pattern = Pattern.of(garden)
  var ground = Ground { layer: screen.new_floor_layer(), garden, pattern, sketch: pattern }
  ground.smooth()
  ground
}

// The sketch starts from wherever it has got to, and flows toward the new garden's pattern.
pub fn Ground.change_to(edit self, garden: Garden) {
  @garden = garden
  @pattern = Pattern.of(garden)
  @reforming_left = reforming_seconds
}

pub fn Ground.is_reforming(self) -> Bool { @reforming_left > 0.0 }

// `trodden` has the steps whose footprints show, and `seconds` have passed since the last update.
pub fn Ground.update(edit self, trodden: [Step], seconds: F64) {
  if @is_reforming() { @reform(seconds) }
  if trodden.size < @steps_painted { @smooth() }
  for step in trodden[@steps_painted..] {
    if not step.is_raking and @garden.shows(step.from, :gravel) { footprints.paint(@layer, step) }
  }

  @steps_painted = trodden.size
}

// The lines move quickly at first, and slow as they arrive.
fn Ground.reform(edit self, seconds: F64) {
  left = max(@reforming_left - seconds, 0.0)
  @sketch = @sketch.toward(@pattern, 1.0 - (left / @reforming_left).powi(3))
  @reforming_left = left
  @smooth()
}

fn Ground.smooth(edit self) {
  gravel.paint_smooth(@layer, @sketch.lines())
  @steps_painted = 0
}
