// The small view from a seat, which is a strip cut from the large one.
import vectors { vec2 }
import ../rules/grid { Point }
import ../rules/stones { Stone }
import ./brush
import ./camera { Camera, frame_width, horizon }
import ./rocks

// A rectangle in the frame's units. `corner` is its top left.
pub data Strip { corner: Point, size: Point }

const least_height = 390.0

// This leaves room for the line that's drawn round a stone.
const margin = 8.0

// A stone near the seat looks taller than the usual strip. The strip then grows to hold it, and
// keeps its shape, so that nothing else on the page moves.
pub fn strip_around(stones: [Stone], viewpoint: Camera) -> Strip {
  var top = horizon - 70.0
  var bottom = top + least_height
  for place in stones.flat_map(stone => rocks.silhouette(stone, viewpoint)) {
    top = min(top, place.y - margin)
    bottom = max(bottom, place.y + margin)
  }

  width = frame_width * (bottom - top) / least_height
  Strip { corner: vec2((frame_width - width) / 2.0, top), size: vec2(width, bottom - top) }
}

// The veranda fills all that's below its edge, however wide the strip has grown.
pub fn boards(viewpoint: Camera) -> List<Point> {
  edge = brush.along(vec2(-600.0, grid.depth), vec2(grid.width + 600.0, grid.depth))
    .map(point => viewpoint.project(point))
  (left, right, far) = (edge[0], edge[edge.size - 1], 2.0 * frame_width)
  edge + [vec2(far, right.y), vec2(far, far), vec2(-far, far), vec2(-far, left.y)]
}
