// Painting on a canvas in the courtyard's own coordinates, through a camera.
import browser
import math { tau }
import vectors { vec2 }
import ../rules/grid { Point }
import ./camera { Camera, frame_height, frame_width }

pub data Brush { pen: CanvasRenderingContext2D, camera: Camera }

pub fn Brush.new(canvas: HTMLCanvasElement, camera: Camera) -> Brush {
  pen = canvas.get_context("2d") else panic("every canvas has a 2D context")
  scale = F64(canvas.width) / frame_width
  pen.set_transform(scale, 0, 0, scale, 0, 0)
  pen.line_cap = :round
  pen.line_join = :round
  Brush { pen, camera }
}

// A blank canvas like this one, for a part of the picture that seldom changes.
pub fn Brush.new_layer(self) -> Brush {
  canvas = document.create_element("canvas")
  canvas.width = @pen.canvas.width
  canvas.height = @pen.canvas.height
  Brush(canvas, @camera)
}

// A layer on which nothing can be painted outside the courtyard's floor.
pub fn Brush.new_floor_layer(self) -> Brush {
  layer = @new_layer()
  layer.trace(@floor_outline())
  layer.pen.clip()
  layer
}

pub fn Brush.floor_outline(self) -> List<Point> { floor().map(point => @camera.project(point)) }

// The corners of the box round some points on the ground, on whole pixels.
pub fn Brush.box_round(self, points: [Point]) -> (Point, Point) {
  pixel = frame_width / F64(@pen.canvas.width)
  var low = vec2(frame_width, frame_height), high = vec2(0.0, 0.0)
  for point in points {
    place = @camera.project(point)
    (low, high) = (low.min(place), high.max(place))
  }

  ((low / pixel).map(F64.floor) * pixel, (high / pixel).map(F64.ceil) * pixel)
}

// Clears the box round some points on the ground, and paints only inside that. Its edges are on
// whole pixels, so that it leaves no seam.
pub fn Brush.repaint(self, points: [Point], paint: fn()) {
  (from, to) = @box_round(points)
  @within([[from, vec2(to.x, from.y), to, vec2(from.x, to.y)]], () => {
    @pen.clear_rect(0, 0, frame_width, frame_height)
    paint()
  })
}

pub fn Brush.lay_over(self, layer: Brush) {
  @pen.save()
  @pen.reset_transform()
  @pen.draw_image(layer.pen.canvas, 0, 0)
  @pen.restore()
}

// Gives whatever has been painted here the other layer's colors, and leaves it as opaque as it was.
pub fn Brush.recolor(self, layer: Brush) {
  @pen.global_composite_operation = :source_atop
  @lay_over(layer)
  @pen.global_composite_operation = :source_over
}

// Adds a line to the pen's path. Its places are in the pen's coordinates, and aren't projected.
pub fn Brush.trace(self, places: [Point]) {
  for i, place in places {
    if i == 0 { @pen.move_to(place.x, place.y) } else { @pen.line_to(place.x, place.y) }
  }
}

pub fn Brush.trace_ground(self, points: [Point], height: F64 = 0.0) {
  @trace(points.map(point => @camera.project(point, height: height)))
}

// Adds a small circle on the ground to the pen's path.
pub fn Brush.trace_spot(self, center: Point, radius: F64, height: F64 = 0.0) {
  place = @camera.project(center, height: height)
  across = radius * @camera.scale_at(center)
  @pen.move_to(place.x + across, place.y)
  @pen.ellipse(place.x, place.y, across, across * @camera.squash_at(center), 0, 0, tau)
}

// Fills whatever `trace` adds to a new path.
pub fn Brush.fill_path(self, color: Str, trace: fn()) {
  @pen.begin_path()
  trace()
  @pen.fill_style = color
  @pen.fill()
}

pub fn Brush.fill(self, color: Str, places: [Point]) { @fill_path(color, () => @trace(places)) }

pub fn Brush.fill_ground(self, color: Str, points: [Point], height: F64 = 0.0) {
  @fill_path(color, () => @trace_ground(points, height: height))
}

pub fn Brush.oval(self, color: Str, center: Point, across: F64, down: F64) {
  @fill_path(color, () => @pen.ellipse(center.x, center.y, across, down, 0, 0, tau))
}

pub fn Brush.stroke(self, color: Str, width: F64, places: [Point]) {
  @pen.begin_path()
  @trace(places)
  @pen.stroke_style = color
  @pen.line_width = width
  @pen.stroke()
}

// Paints only inside these shapes.
pub fn Brush.within(self, shapes: [List<Point>], paint: fn()) {
  @pen.save()
  @pen.begin_path()
  for shape in shapes { @trace(shape) }
  @pen.clip()
  paint()
  @pen.restore()
}

pub fn Brush.faded(self, opacity: F64, paint: fn()) {
  @pen.save()
  @pen.global_alpha = @pen.global_alpha * opacity.clamp(0.0, 1.0)
  paint()
  @pen.restore()
}

// Paints something that stands at a point and faces the viewer. While `paint` runs, the pen's
// coordinates are centimeters from that point, with y pointing up.
pub fn Brush.upright(self, point: Point, paint: fn()) {
  place = @camera.project(point)
  scale = @camera.scale_at(point)
  @pen.save()
  @pen.translate(place.x, place.y)
  @pen.scale(scale, -scale * @camera.rise())
  paint()
  @pen.restore()
}

// Points along a straight line, close enough together that a camera may bend it.
pub fn along(from: Point, to: Point) -> List<Point> {
  parts = ((to - from).length() / 20.0).ceil().to_int_clamped(1, 1000)
  List.filled_by(parts + 1, i => from.mix(to, F64(i) / F64(parts)))
}

pub fn rectangle(left: F64, back: F64, right: F64, front: F64) -> List<Point> {
  along(vec2(left, back), vec2(right, back))
    + along(vec2(right, back), vec2(right, front))
    + along(vec2(right, front), vec2(left, front))
    + along(vec2(left, front), vec2(left, back))
}

pub fn circle(center: Point, radius: F64) -> List<Point> {
  List.filled_by(25, i => center + toward(tau * F64(i) / 24.0) * radius)
}

// The direction at an angle, in radians.
pub fn toward(angle: F64) -> Point { vec2(angle.cos(), angle.sin()) }

// The whole floor of the courtyard.
pub fn floor() -> List<Point> { rectangle(0.0, 0.0, grid.width, grid.depth) }
