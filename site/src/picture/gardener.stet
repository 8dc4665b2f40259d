// The gardener himself: a small figure in a straw hat.
import math { pi }
import vectors { vec2 }
import ../rules/grid { Point }
import ../rules/raking { Raking }
import ./brush { Brush, circle }
import ./field

const indigo = "#31486f"
const skin = "#dfae83"
const bamboo = "#8a6430"

// `facing` goes from -1 for left to 1 for right, and `effort` from 0 with the rake on his shoulder
// to 1 with it in the gravel. `stride` swings between -1 and 1 as he moves.
pub data Pose { position: Point, rake: Point, facing: F64, effort: F64, stride: F64 }

pub fn pose_at(raking: Raking, progress: F64) -> Pose {
  position = rounded_position(raking, progress)
  rake = rounded_position(raking, progress - 0.85)
  moments = List.filled_by(8, i => raking.step_at(progress - F64(i) * 0.1))
  is_resting = progress <= 0.0 or progress >= F64(raking.steps.size)
  effort = if is_resting { 0.0 } else { F64(moments.count(it => it?.is_raking == true)) / 8.0 }

  // He looks where he's going as he walks, and back at his work as he rakes.
  heading = ((position.x - rake.x) / 15.0).clamp(-1.0, 1.0)
  facing = if is_resting { -1.0 } else { heading * (1.0 - 2.0 * effort) }
  Pose { position, rake, facing, effort, stride: (progress * pi).sin() }
}

pub fn Pose.mix(self, other: Pose, share: F64) -> Pose {
  Pose {
    position: @position.mix(other.position, share),
    rake: @rake.mix(other.rake, share),
    facing: field.mix(@facing, other.facing, share),
    effort: field.mix(@effort, other.effort, share),
    stride: field.mix(@stride, other.stride, share),
  }
}

// This takes the corners off his route.
fn rounded_position(raking: Raking, progress: F64) -> Point {
  raking.position_at(progress - 0.3).mix(raking.position_at(progress + 0.3), 0.5)
}

pub fn paint(brush: Brush, pose: Pose) {
  brush.fill_ground("#20283a30", circle(pose.position + vec2(9.0, 2.0), 17.0))
  is_rake_behind = pose.effort < 0.5
    or brush.camera.distance_to(pose.rake) > brush.camera.distance_to(pose.position) + 8.0
  if is_rake_behind { paint_rake(brush, pose) }
  brush.upright(pose.position, () => paint_body(brush, pose))
  if not is_rake_behind { paint_rake(brush, pose) }
}

fn paint_body(brush: Brush, pose: Pose) {
  for side in [-1.0, 1.0] {
    foot = vec2(side * (4.0 + 6.0 * pose.stride), 1.5 + max(side * pose.stride, 0.0) * 2.0)
    brush.stroke("#222f49", 8.0, [vec2(side * 4.0, 36.0), foot + vec2(0.0, 5.0)])
    brush.oval("#efe8d5", foot + vec2(pose.facing * 2.0, 0.0), 5.0, 2.6)
  }

  lean = pose.facing * (2.0 + 8.0 * pose.effort)
  neck = vec2(lean, 68.0 - 4.0 * pose.effort + pose.stride.abs())
  brush.fill(indigo, [
    vec2(-13.0, 30.0),
    neck + vec2(-10.0, -2.0),
    neck + vec2(0.0, 3.0),
    neck + vec2(10.0, -2.0),
    vec2(13.0, 30.0),
  ])
  brush.stroke("#d9c9a0", 2.6, [vec2(lean * 0.3 - 11.0, 42.0), vec2(lean * 0.3 + 11.0, 42.0)])
  hand = vec2(pose.facing * 17.0, 46.0)
  brush.stroke("#43608f", 7.5, [neck + vec2(0.0, -6.0), hand])
  brush.oval(skin, hand, 3.4, 3.8)
  head = neck + vec2(pose.facing * 2.0, 8.0)
  brush.oval(skin, head, 8.0, 9.0)
  paint_hat(brush, head + vec2(0.0, 7.0))
}

fn paint_hat(brush: Brush, brim: Point) {
  peak = brim + vec2(0.0, 17.0)
  brush.oval("#96733a", brim + vec2(0.0, -1.2), 22.5, 7.0)
  brush.oval("#dcb86c", brim, 22.0, 6.5)
  brush.fill("#dcb86c", [brim + vec2(-21.5, 1.0), peak, brim + vec2(21.5, 1.0)])
  brush.fill("#efd594", [brim + vec2(-21.0, 0.0), peak, brim + vec2(-5.0, -6.0)])
  brush.fill("#c29c54", [brim + vec2(21.5, 0.0), peak, brim + vec2(11.0, -5.5)])
}

fn paint_rake(brush: Brush, pose: Pose) {
  camera = brush.camera
  scale = camera.scale_at(pose.position)
  head = (pose.position - vec2(pose.facing * 26.0, 0.0)).mix(pose.rake, pose.effort)
  height = 7.0 + 98.0 * (1.0 - pose.effort)
  hands = camera.project(pose.position + vec2(pose.facing * 17.0, 0.0), height: 46.0)
  socket = camera.project(head, height: height)
  brush.stroke(bamboo, 2.8 * scale, [socket.mix(hands, 1.2), socket])

  // The bar lies across his path as he rakes.
  across = (pose.position - pose.rake).normalize_or_zero().perpendicular()
  bar = vec2(0.7, -0.5 * pose.facing).mix(across, pose.effort) * 19.0
  tines = [-1.0, -0.33, 0.33, 1.0].map(share => head + bar * share)
  for tine in tines {
    brush.stroke("#5d4120", 2.4 * scale, [
      camera.project(tine, height: height),
      camera.project(tine, height: height - 8.0),
    ])
  }

  brush.stroke(bamboo, 4.0 * scale, tines.map(tine => camera.project(tine, height: height)))
}
