// The layer of moss that grows on cut-off gravel.
import random
import ../rules/grid { Cell, Point }
import ../rules/raking { Raking }
import ./brush { Brush, circle, rectangle }
import ./chance

// How many stages the moss has grown on each cell that's cut off.
pub type Growth = Map<Cell, Int>

// It thickens in stages while the gardener works elsewhere.
const growth_stages = 24

// A cell's moss shows no farther than this from its center, even in a corner by a wall.
const reach = 58.0

// With nothing to rake, his work is done, and the moss is fully grown.
pub fn stages_after(raking: Raking, steps_taken: Int) -> Int {
  1 + (growth_stages - 1) * (steps_taken + 1) / (raking.steps.size + 1)
}

pub type WildMoss { layer: Brush, painted: Growth = Map() }

pub fn WildMoss.new(screen: Brush) -> WildMoss { WildMoss { layer: screen.new_floor_layer() } }

pub fn WildMoss.paint(edit self, screen: Brush, growth: Growth) {
  if growth != @painted {
    @thicken(growth)
    @repaint_round(growth, (@painted.keys() + growth.keys()).filter(cell => {
      not @painted.has(cell) or stages_at(growth, cell) < stages_at(@painted, cell)
    }))

    @painted = growth
  }

  if not growth.is_empty() { screen.lay_over(@layer) }
}

fn stages_at(growth: Growth, cell: Cell) -> Int { growth.get(cell) else 0 }

fn WildMoss.thicken(self, growth: Growth) {
  for stage in 1..growth_stages {
    cells = @painted.filter((cell, painted) => painted <= stage < stages_at(growth, cell)).keys()
    paint_stage(@layer, cells, stage)
  }
}

// Grown moss is slow to paint, so this repaints only round the cells that have gained or lost it.
fn WildMoss.repaint_round(self, growth: Growth, cells: [Cell]) {
  if cells.is_empty() { return }
  outlines = cells.flat_map(cell => circle(grid.center_of(cell), reach))
  (from, to) = @layer.box_round(outlines)
  nearby = growth.keys().filter(cell => {
    (low, high) = @layer.box_round(circle(grid.center_of(cell), reach))
    low.x < to.x and low.y < to.y and from.x < high.x and from.y < high.y
  })

  @layer.repaint(
    outlines,
    () => for stage in 0..growth_stages {
      paint_stage(@layer, nearby.filter(cell => stage < stages_at(growth, cell)), stage)
    },
  )
}

// Each cell's moss has its own generator, so that it stays the same as others come and go.
data Plot { center: Point, rng: random.Rng }

fn paint_stage(brush: Brush, cut_off: [Cell], stage: Int) {
  // The first stage covers the sketch of a pattern that will never be raked.
  wash = if stage == 0 { "#b2b487" } else { "#748f4214" }
  brush.fill_path(
    wash,
    () => for cell in cut_off {
      brush.trace_ground(ground_of(cell))
      brush.trace_ground(circle(grid.center_of(cell), 41.0))
    },
  )

  var plots =
    cut_off.map(cell => Plot { center: grid.center_of(cell), rng: random.stream(stage, cell) })
  (cushions, tufts) =
    [("#4c6e3040", "#86a24c"), ("#a9b85a30", "#b1c06b"), ("#5a7c3640", "#587838")][stage % 3]
  brush.fill_path(
    cushions,
    () => for edit plot in plots {
      brush.trace_spot(chance.near(edit plot.rng, plot.center, 26.0), 5.0 + 10.0 * plot.rng.float())
    },
  )

  brush.fill_path(
    tufts,
    () => for edit plot in plots {
      for _ in 0..5 {
        brush.trace_spot(
          chance.near(edit plot.rng, plot.center, 34.0),
          1.0 + 1.6 * plot.rng.float(),
        )
      }
    },
  )
}

// A cell's ground, right up to any wall that it's beside.
fn ground_of(cell: Cell) -> List<Point> {
  center = grid.center_of(cell)
  (across, down) = (grid.cell_width / 2.0 + 1.5, grid.row_depth / 2.0 + 1.5)
  left = if grid.column_of(cell) == 0 { -2.0 } else { center.x - across }
  right = if grid.column_of(cell) == grid.columns - 1 {
    grid.width + 2.0
  } else {
    center.x + across
  }

  rectangle(left, center.y - down, right, center.y + down)
}
