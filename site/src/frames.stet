// Timing for whatever moves.

// Waits for the next frame, and returns the seconds since the `last`. A hidden tab gets no frames,
// so a long wait counts as a short one.
pub fn next_frame(edit last: F64?) -> F64 {
  now = await Window.next_frame()
  seconds = (now - (last else now - 16.0)) / 1000.0
  last = now
  min(seconds, 0.25)
}
