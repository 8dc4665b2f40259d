// What the browser does to the canvas: how many pixels it gets, the zoom, and graphics resets.
import browser

pub var canvas_width = 0
pub var graphics_resets = 0
pub var is_zoomed_in = false

// This keeps the width and the resets up to date, for as long as the task that calls it runs.
pub fn watch(canvas: HTMLCanvasElement) {
  measure(canvas)
  ResizeObserver(_ => measure(canvas)).observe(canvas)

  // Zooming, or moving to another screen, can change the pixels and leave the size as it was.
  window.on_resize(_ => measure(canvas))
  canvas.on_contextrestored(_ => @graphics_resets += 1)
}

fn measure(canvas: HTMLCanvasElement) {
  pixels = F64(canvas.client_width) * window.device_pixel_ratio
  @canvas_width = pixels.round().to_int_clamped(300, 2400)
}

task follow_zoom {
  viewport = window.visual_viewport else return
  @is_zoomed_in = viewport.scale > 1.0
  viewport.on_resize(_ => @is_zoomed_in = viewport.scale > 1.0)
}
