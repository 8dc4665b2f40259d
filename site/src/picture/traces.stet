// What changes on the ground as the gardener works: footprints, finished lines and wild moss.
import random
import ../rules/grid { Cell, Point }
import ../rules/lanes { Lane }
import ../rules/route { Step }
import ./brush { Brush, circle, rectangle }
import ./chance

// The ground that one pull of the rake finishes. The patches of a row make a straight strip.
fn patch_of(cell: Cell, lane: Lane) -> List<List<Point>> {
  center = grid.center_of(cell)
  (across, down) = (grid.cell_width / 2.0 + 1.5, grid.row_depth / 2.0 + 1.5)
  left = if grid.column_of(cell) == 0 { -2.0 } else { center.x - across }
  right = if grid.column_of(cell) == grid.columns - 1 {
    grid.width + 2.0
  } else {
    center.x + across
  }

  strip = rectangle(left, center.y - down, right, center.y + down)
  if lane == :furrow { [strip] } else { [strip, circle(center, 35.0)] }
}

// Shows the `raked` layer on the cells that these steps finish.
pub fn paint_finished(brush: Brush, raked: Brush, steps: [Step], pattern: [Lane]) {
  patches =
    steps.filter(step => step.is_raking).flat_map(step => patch_of(step.from, pattern[step.from]))
  if patches.is_empty() { return }
  shapes = patches.map(patch => patch.map(point => brush.camera.project(point)))
  brush.within(shapes, () => brush.lay_over(raked))
}

// He leaves prints wherever he walks, and rakes them out when he comes back that way.
pub fn paint_footprints(brush: Brush, step: Step) {
  (from, to) = (grid.center_of(step.from), grid.center_of(step.to))
  ahead = (to - from).normalize_or_zero()
  brush.fill_path(
    "#5f573f4d",
    () => for (share, side) in [(-0.05, 5.0), (0.38, -5.0)] {
      heel = from.mix(to, share) + ahead.perpendicular() * side
      brush.trace_spot(heel - ahead * 4.5, 2.7)
      brush.trace_spot(heel, 3.5)
    },
  )
}

// Wild moss thickens in stages while the gardener works elsewhere.
pub const growth_stages = 24

pub fn paint_growth(brush: Brush, cut_off: [Cell], stage: Int) {
  // The first stage covers the sketch of a pattern that will never be raked.
  wash = if stage == 0 { "#b2b487" } else { "#748f4214" }
  brush.fill_path(
    wash,
    () => for cell in cut_off {
      for shape in patch_of(cell, :furrow) { brush.trace_ground(shape) }
      brush.trace_ground(circle(grid.center_of(cell), 41.0))
    },
  )

  var rng = random.new(stage)
  (cushions, tufts) =
    [("#4c6e3040", "#86a24c"), ("#a9b85a30", "#b1c06b"), ("#5a7c3640", "#587838")][stage % 3]
  brush.fill_path(
    cushions,
    () => for cell in cut_off {
      brush.trace_spot(chance.near(edit rng, grid.center_of(cell), 26.0), 5.0 + 10.0 * rng.float())
    },
  )

  brush.fill_path(
    tufts,
    () => for cell in cut_off {
      for _ in 0..5 {
        brush.trace_spot(chance.near(edit rng, grid.center_of(cell), 34.0), 1.0 + 1.6 * rng.float())
      }
    },
  )
}
