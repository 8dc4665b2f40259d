// The prints that the gardener leaves wherever he walks. He rakes them out when he comes back.
import ../rules/grid
import ../rules/route { Step }
import ./brush { Brush }

pub fn paint(brush: Brush, step: Step) {
  (from, to) = (grid.center_of(step.from), grid.center_of(step.to))
  ahead = (to - from).normalize_or_zero()
  brush.fill_path(
    "#5f573f4d",
    () => for (share, side) in [(-0.05, 5.0), (0.38, -5.0)] {
      heel = from.mix(to, share) + ahead.perpendicular() * side
      brush.trace_spot(heel - ahead * 4.5, 2.7)
      brush.trace_spot(heel, 3.5)
    },
  )
}
