// The layer of moss that grows on cut-off gravel.
import ../rules/grid { Cell }
import ../rules/raking { Raking }
import ./brush { Brush, circle }
import ./traces

// How many stages the moss has grown on each cell that's cut off.
pub type Growth = Map<Cell, Int>

// It thickens in stages while the gardener works elsewhere.
const growth_stages = 24

// A cell's moss shows no farther than this from its center, even in a corner by a wall.
const reach = 58.0

// With nothing to rake, his work is done, and the moss is fully grown.
pub fn stages_after(raking: Raking, steps_taken: Int) -> Int {
  1 + (growth_stages - 1) * (steps_taken + 1) / (raking.steps.size + 1)
}

pub type WildMoss { layer: Brush, painted: Growth = Map() }

pub fn WildMoss.new(screen: Brush) -> WildMoss { WildMoss { layer: screen.new_floor_layer() } }

pub fn WildMoss.paint(edit self, screen: Brush, growth: Growth) {
  if growth != @painted {
    @thicken(growth)
    @repaint_round(growth, (@painted.keys() + growth.keys()).filter(cell => {
      not @painted.has(cell) or stages_at(growth, cell) < stages_at(@painted, cell)
    }))

    @painted = growth
  }

  if not growth.is_empty() { screen.lay_over(@layer) }
}

fn stages_at(growth: Growth, cell: Cell) -> Int { growth.get(cell) else 0 }

fn WildMoss.thicken(self, growth: Growth) {
  for stage in 1..growth_stages {
    cells = @painted.filter((cell, painted) => painted <= stage < stages_at(growth, cell)).keys()
    traces.paint_growth(@layer, cells, stage)
  }
}

// Grown moss is slow to paint, so this repaints only round the cells that have gained or lost it.
fn WildMoss.repaint_round(self, growth: Growth, cells: [Cell]) {
  if cells.is_empty() { return }
  outlines = cells.flat_map(cell => circle(grid.center_of(cell), reach))
  (from, to) = @layer.box_round(outlines)
  nearby = growth.keys().filter(cell => {
    (low, high) = @layer.box_round(circle(grid.center_of(cell), reach))
    low.x < to.x and low.y < to.y and from.x < high.x and from.y < high.y
  })

  @layer.repaint(
    outlines,
    () => for stage in 0..growth_stages {
      traces.paint_growth(@layer, nearby.filter(cell => stage < stages_at(growth, cell)), stage)
    },
  )
}
