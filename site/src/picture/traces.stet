// What changes on the ground as the gardener works: footprints and wild moss.
import random
import ../rules/grid { Cell, Point }
import ../rules/route { Step }
import ./brush { Brush, circle, rectangle }
import ./chance

// A cell's ground, right up to any wall that it's beside.
fn patch_of(cell: Cell) -> List<Point> {
  center = grid.center_of(cell)
  (across, down) = (grid.cell_width / 2.0 + 1.5, grid.row_depth / 2.0 + 1.5)
  left = if grid.column_of(cell) == 0 { -2.0 } else { center.x - across }
  right = if grid.column_of(cell) == grid.columns - 1 {
    grid.width + 2.0
  } else {
    center.x + across
  }

  rectangle(left, center.y - down, right, center.y + down)
}

// He leaves prints wherever he walks, and rakes them out when he comes back that way.
pub fn paint_footprints(brush: Brush, step: Step) {
  (from, to) = (grid.center_of(step.from), grid.center_of(step.to))
  ahead = (to - from).normalize_or_zero()
  brush.fill_path(
    "#5f573f4d",
    () => for (share, side) in [(-0.05, 5.0), (0.38, -5.0)] {
      heel = from.mix(to, share) + ahead.perpendicular() * side
      brush.trace_spot(heel - ahead * 4.5, 2.7)
      brush.trace_spot(heel, 3.5)
    },
  )
}

// Each cell's moss has its own generator, so that it stays the same as others come and go.
data Plot { center: Point, rng: random.Rng }

pub fn paint_growth(brush: Brush, cut_off: [Cell], stage: Int) {
  // The first stage covers the sketch of a pattern that will never be raked.
  wash = if stage == 0 { "#b2b487" } else { "#748f4214" }
  brush.fill_path(
    wash,
    () => for cell in cut_off {
      brush.trace_ground(patch_of(cell))
      brush.trace_ground(circle(grid.center_of(cell), 41.0))
    },
  )

  var plots =
    cut_off.map(cell => Plot { center: grid.center_of(cell), rng: random.stream(stage, cell) })
  (cushions, tufts) =
    [("#4c6e3040", "#86a24c"), ("#a9b85a30", "#b1c06b"), ("#5a7c3640", "#587838")][stage % 3]
  brush.fill_path(
    cushions,
    () => for edit plot in plots {
      brush.trace_spot(chance.near(edit plot.rng, plot.center, 26.0), 5.0 + 10.0 * plot.rng.float())
    },
  )

  brush.fill_path(
    tufts,
    () => for edit plot in plots {
      for _ in 0..5 {
        brush.trace_spot(
          chance.near(edit plot.rng, plot.center, 34.0),
          1.0 + 1.6 * plot.rng.float(),
        )
      }
    },
  )
}
