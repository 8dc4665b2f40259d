// The lines in the gravel: rings round the islands, and furrows that part to flow past them.
import ../rules/garden { Garden }
import ../rules/grid { Cell, Point }
import ./field { Field, mix }

// The rake has three tines to a row of cells.
pub const spacing = grid.row_depth / 3.0

const first_ring = 27.0
const ring_count = 6
const last_ring = first_ring + F64(ring_count - 1) * spacing

// Distances are only worked out this far.
const reach = 150.0

// `shore` is the distance to the nearest island, and its contours are the rings. `flow` is the
// distance from the back wall, bent round the islands, and its contours are the furrows.
pub type Pattern { shore: Field, flow: Field }

pub fn Pattern.of(garden: Garden) -> Pattern {
  large = grid.cells_where(it => not garden.is_walkable(it)).keys()
  slabs = grid.cells_where(it => it != grid.gate and garden.shows(it, :slab)).keys()

  // A slab counts as farther off than it is, so that it gets fewer rings.
  sources = large.map(cell => (cell, 0.0)) + slabs.map(cell => (cell, 3.0 * spacing))
  Pattern { shore: distance_field(sources, 13.0), flow: flow_around(large) }
}

// The distance to the nearest of some cells, each with a length that's added to its own. The
// `softness` rounds off the creases between them, which is what makes neighbors merge.
pub fn distance_field(sources: [(Cell, F64)], softness: F64) -> Field {
  var closeness = Field.filled((-reach / softness).exp())
  for (cell, extra) in sources {
    closeness.add_around(grid.center_of(cell), min(reach, 13.0 * softness), (dx, dy) => {
      (-((dx * dx + dy * dy).sqrt() + extra) / softness).exp()
    })
  }

  closeness.map((_, sum) => -softness * sum.ln())
}

// Near an island, each point takes the furrow of one that's closer to the island's middle. That
// pushes the furrows outward, as a rock does the lines of a stream.
fn flow_around(cells: [Cell]) -> Field {
  var weights = Field.filled(0.05), offsets = Field.filled(0.0)
  for cell in cells {
    weights.add_around(grid.center_of(cell), 300.0, (dx, dy) => pull(dx, dy))
    offsets.add_around(grid.center_of(cell), 300.0, (dx, dy) => pull(dx, dy) * dy)
  }

  offsets.combine(weights, (sum, weight) => sum / weight).map((point, it) => point.y - 0.27 * it)
}

// This falls smoothly from 1 at the center to 0 at a distance of 300.
fn pull(dx: F64, dy: F64) -> F64 {
  fall = max(1.0 - (dx * dx + dy * dy) / 90_000.0, 0.0)
  squared = fall * fall
  squared * squared * squared * squared
}

// A pattern that's part of the way to another.
pub fn Pattern.toward(self, other: Pattern, share: F64) -> Pattern {
  Pattern {
    shore: @shore.combine(other.shore, (a, b) => mix(a, b, share)),
    flow: @flow.combine(other.flow, (a, b) => mix(a, b, share)),
  }
}

pub fn Pattern.rings(self) -> List<List<Point>> {
  @shore.contours(first_ring, count: ring_count, spacing: spacing)
}

pub fn Pattern.furrows(self) -> List<List<Point>> {
  @flow.contours(spacing / 2.0, count: 3 * grid.rows, spacing: spacing)
    .flat_map(line => @shore.parts_above(last_ring + spacing * 0.45, line))
}

pub fn Pattern.lines(self) -> List<List<Point>> { @rings() + @furrows() }
