// Shapes that several files' tests use.
import math { tau }
import ./plane { Point, direction, point }

// A circle of 40 corners a turn. It runs counterclockwise if `turns` is negative.
pub fn circle(center: Point, radius: F64, turns: Int = 1) -> List<Point> {
  step = F64(turns).sign() * tau / 40.0
  List.filled_by(40 * turns.abs(), i => center + direction(F64(i) * step) * radius)
}

// A body that comes in from the left, spirals clockwise around `center` down to `radius`, and
// leaves upward across its own coils. Each coil is 20 inside the one before.
pub fn lasso(center: Point, radius: F64, turns: Int = 1) -> List<Point> {
  outer = radius + 20.0 * F64(turns)
  var joints: List<Point> = [center + point(-outer - 300.0, -outer)]
  for i in 0..40 * turns {
    done = F64(i) / 40.0
    joints.push(center + direction((done - 0.25) * tau) * (outer - 20.0 * done))
  }

  joints.push(center + point(-1.0, -outer - 300.0))
  joints
}
