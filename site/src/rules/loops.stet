// Wherever the body crosses itself, the stretch between the two strands is a loop.
import ./outline
import ./plane { Point }

// A drop of vapor needs this much of the sky's area.
pub const area_per_drop = 130.0

pub type Loop {
  // The body's joints from `first` to `last` are in the loop.
  pub readonly first: Int,
  pub readonly last: Int,
  // The crossing, and then those joints.
  pub readonly corners: List<Point>,
  // How many drops of vapor fit inside.
  pub readonly room: Size,
}

pub fn Loop.new(first: Int, last: Int, take corners: List<Point>) -> Loop {
  room = (outline.enclosed_area(corners) / area_per_drop).ceil().to_int_clamped(0, 1 << 56)
  Loop { first, last, corners, room }
}

// How many times the loop goes around `spot`, in whichever direction.
pub fn Loop.turns_around(self, spot: Point) -> Int { outline.winding(@corners, spot).abs() }

pub fn Loop.winds_around(self, spot: Point) -> Bool {
  // The claims about catching and rain all rest on this function, so it has its own.
  claim result == (outline.winding(@corners, spot) != 0)
  claim not result or @corners.any(corner => corner.y > spot.y)

  outline.winding(@corners, spot) != 0
}

pub fn Loop.center(self) -> Point { plane.middle(@corners) }

// Returns a loop for each crossing, with the tightest first.
pub fn find(joints: [Point]) -> List<Loop> {
  // Each loop is a stretch of the body itself, closed at a crossing.
  claim every found in result { is_stretch_of(joints, found) }

  var loops = List<Loop>()
  for first in 1..joints.size {
    for last in first + 2..joints.size - 1 {
      at = crossing(joints[first - 1], joints[first], joints[last], joints[last + 1]) else continue
      var corners: List<Point> = [at]
      corners.extend(joints[first..last + 1])
      loops.push(Loop(first, last, corners))
    }
  }

  loops.sort_by(found => found.room)
  loops
}

spec fn is_stretch_of(joints: [Point], found: Loop) -> Bool {
  (first, last) = (found.first, found.last)
  1 <= first < last < joints.size - 1
    and crossing(joints[first - 1], joints[first], joints[last], joints[last + 1]) is some(at)
    and identical(found.corners[..], [at] + joints[first..last + 1])
}

// Where the line from a to b crosses the one from c to d. A point that's exactly on the other line
// counts as being to one side of it, so a crossing at a joint is found once and not twice.
fn crossing(a: Point, b: Point, c: Point, d: Point) -> Point? {
  if max(a.x, b.x) < min(c.x, d.x) or max(c.x, d.x) < min(a.x, b.x) { return none }
  if max(a.y, b.y) < min(c.y, d.y) or max(c.y, d.y) < min(a.y, b.y) { return none }
  if (side(a, b, c) > 0.0) == (side(a, b, d) > 0.0) { return none }

  (before, after) = (side(c, d, a), side(c, d, b))
  if (before > 0.0) == (after > 0.0) { return none }
  a.mix(b, before / (before - after))
}

// This is positive on one side of the line and negative on the other, and grows with the distance.
fn side(from: Point, to: Point, spot: Point) -> F64 { (to - from).cross(spot - from) }
