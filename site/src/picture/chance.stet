// Irregularity for the drawings. Each one seeds its own generator, so it looks the same every time.
import math { tau }
import random { Rng }
import ../rules/grid { Point }
import ./brush { toward }

pub fn between(edit rng: Rng, low: F64, high: F64) -> F64 { low + (high - low) * rng.float() }

// A point anywhere in a circle.
pub fn near(edit rng: Rng, center: Point, radius: F64) -> Point {
  center + toward(tau * rng.float()) * (radius * rng.float().sqrt())
}
