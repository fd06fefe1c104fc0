// Shapes that several files' tests use.
import math { tau }
import ./plane { Point, direction }

// A circle of 40 corners a turn. It runs counterclockwise if `turns` is negative.
pub fn circle(center: Point, radius: F64, turns: Int = 1) -> List<Point> {
  step = F64(turns).sign() * tau / 40.0
  List.filled_by(40 * turns.abs(), i => center + direction(F64(i) * step) * radius)
}
