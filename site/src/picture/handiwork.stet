// The layer of finished lines, which lies over the smooth gravel and fades into it at its edges.
import ../rules/garden { Garden }
import ../rules/grid { Cell, Point, cell_count }
import ../rules/raking { Raking }
import ./brush { Brush, circle }
import ./field { Field }
import ./gravel
import ./pattern { Pattern }

// A cell has some say in how the ground looks up to this far from its center.
const reach = 75.0

// The edge is made of this many contours, each a little more opaque than the last.
const shades = 6

// How long the lines take to give way to another garden's.
const fading_seconds = 0.55

// How much of each cell is finished, from 0 to 1. The one under the rake comes in by quarters.
pub fn shares_finished(raking: Raking, progress: F64) -> List<F64> {
  var shares = List.filled(cell_count, 0.0)
  taken = progress.floor().to_int_clamped(0, raking.steps.size)
  for cell in raking.finished_after(taken) { shares[cell] = 1.0 }
  if raking.step_at(progress) is some(step) and step.is_raking {
    shares[step.from] = ((progress - progress.floor()) * 4.0).floor() / 4.0
  }

  shares
}

// `whole` has all the pattern of the garden that he last worked on, as it looks once it's raked. It
// shows wherever most of the gravel nearby is finished, so there's no edge left when all of it is.
pub type Handiwork {
  pub readonly layer: Brush,
  whole: Brush,
  worked_on: Garden,
  is_gravel: List<Bool>,
  gravel: Blur = Blur {},
  finished: Blur = Blur {},
  fading_left: F64 = 0.0,
}

pub fn Handiwork.new(screen: Brush, garden: Garden, worked_on: Garden) -> Handiwork {
  whole = screen.new_layer()
  gravel.paint_raked(whole, Pattern.of(worked_on).lines())
  Handiwork { layer: screen.new_floor_layer(), whole, worked_on, is_gravel: gravel_in(garden) }
}

// A change moves the gravel at once, though the lines stay as he raked them until he sets out.
pub fn Handiwork.change_to(edit self, garden: Garden) { @is_gravel = gravel_in(garden) }

fn gravel_in(garden: Garden) -> List<Bool> {
  List.filled_by(cell_count, cell => garden.shows(cell, :gravel))
}

pub fn Handiwork.is_fading(self) -> Bool { @fading_left > 0.0 }

// The lines are those of the garden that he last worked on. They're slow to paint, and so a drag
// never has to. `seconds` have passed since the last call.
pub fn Handiwork.update_lines(edit self, worked_on: Garden, seconds: F64) {
  if worked_on != @worked_on {
    @worked_on = worked_on
    gravel.paint_raked(@whole, Pattern.of(worked_on).lines())
    @fading_left = fading_seconds
  }

  if not @is_fading() { return }
  @layer.faded(seconds / @fading_left, () => @layer.recolor(@whole))
  @fading_left -= seconds
}

// Shows the lines on the cells that are finished, and repaints only round those that have changed.
pub fn Handiwork.update_finished_cells(edit self, shares: [F64]) {
  var changed = List<Point>()
  for cell in 0..cell_count {
    is_relaid = @gravel.set(cell, if @is_gravel[cell] { 1.0 } else { 0.0 })
    if @finished.set(cell, shares[cell]) or is_relaid {
      changed.append(circle(grid.center_of(cell), reach))
    }
  }

  if not changed.is_empty() { @layer.repaint(changed, () => @paint()) }
}

fn Handiwork.paint(self) {
  share = @finished.field.combine(@gravel.field, (finished, all) => finished / (all + 0.000001))
  for shade, outlines in share.contours_by_level(0.2, shades, 0.12) {
    @layer.fill_path(
      "rgb(226 220 203 / {1.0 / F64(shades - shade)})",
      () => for outline in outlines { @layer.trace_ground(outline) },
    )
  }

  @layer.recolor(@whole)
}

// An amount for each cell, and a field in which each is spread round its cell's center.
type Blur { amounts: List<F64> = List.filled(cell_count, 0.0), field: Field = Field.filled(0.0) }

// Returns whether the amount is a new one.
fn Blur.set(edit self, cell: Cell, amount: F64) -> Bool {
  added = amount - replace(edit @amounts[cell], amount)
  if added == 0.0 { return false }

  // With this falloff, the edge of a finished row comes out straight.
  @field.add_around(grid.center_of(cell), reach, (dx, dy) => {
    fall = max(1.0 - (dx * dx + dy * dy) / (reach * reach), 0.0)
    added * fall * fall * fall * fall * fall
  })

  true
}
