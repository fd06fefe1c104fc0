// A strand is the straight line from one joint of the body to the next.
import ./plane { Point }

// Where the strand from a to b crosses the one from c to d. A point that's exactly on the other
// line counts as being to one side of it, so a crossing at a joint is found once and not twice.
pub fn crossing(a: Point, b: Point, c: Point, d: Point) -> Point? {
  claim (result is not none) == cross(a, b, c, d)
  claim if result is some(at) { meet_at(a, b, c, d, at) }

  if max(a.x, b.x) < min(c.x, d.x) or max(c.x, d.x) < min(a.x, b.x) { return none }
  if max(a.y, b.y) < min(c.y, d.y) or max(c.y, d.y) < min(a.y, b.y) { return none }
  if (side(a, b, c) > 0.0) == (side(a, b, d) > 0.0) { return none }

  (before, after) = (side(c, d, a), side(c, d, b))
  if (before > 0.0) == (after > 0.0) { return none }
  part = before / (before - after)
  proof meet_part_way(a, b, c, d, before, after, part)
  a.mix(b, part)
}

// This is positive on one side of the line and negative on the other, and grows with the distance.
fn side(from: Point, to: Point, spot: Point) -> F64 { (to - from).cross(spot - from) }

// The spec functions below check `crossing` and `side`, so they mustn't call them.

// Each strand has an end on each side of the other. But for rounding, that implies the rest.
pub spec fn cross(a: Point, b: Point, c: Point, d: Point) -> Bool {
  straddles(a, b, c, d)
    and straddles(c, d, a, b)
    and not are_apart(a.x, b.x, c.x, d.x)
    and not are_apart(a.y, b.y, c.y, d.y)
}

spec fn straddles(a: Point, b: Point, c: Point, d: Point) -> Bool {
  (twice_area(a, b, c) > 0.0) != (twice_area(a, b, d) > 0.0)
}

spec fn are_apart(a: F64, b: F64, c: F64, d: F64) -> Bool {
  (a < c and a < d and b < c and b < d) or (c < a and c < b and d < a and d < b)
}

// Twice the area of a triangle, which is negative if its corners run counterclockwise.
spec fn twice_area(a: Point, b: Point, c: Point) -> F64 {
  (b.x - a.x) * (c.y - a.y) - (b.y - a.y) * (c.x - a.x)
}

// `at` is between a and b, and in line with both strands, to within rounding.
pub spec fn meet_at(a: Point, b: Point, c: Point, d: Point, at: Point) -> Bool {
  opaque
  if is_near_sky(a) and is_near_sky(b) and is_near_sky(c) and is_near_sky(d) {
    is_between(a.x, b.x, at.x)
      and is_between(a.y, b.y, at.y)
      and twice_area(a, b, at).abs() <= 0.001
      and twice_area(c, d, at).abs() <= 0.001
  }
}

// Rounding has no bound unless the numbers do. An ordinary sky is 1,440 wide.
spec fn is_near_sky(spot: Point) -> Bool { spot.x.abs() <= 10_000.0 and spot.y.abs() <= 10_000.0 }

spec fn is_between(from: F64, to: F64, value: F64) -> Bool {
  min(from, to) - 0.001 <= value <= max(from, to) + 0.001
}

proof fn meet_part_way(a: Point, b: Point, c: Point, d: Point, before: F64, after: F64, part: F64) {
  require identical(before, twice_area(c, d, a)) and identical(after, twice_area(c, d, b))
  require (before > 0.0) != (after > 0.0) and identical(part, before / (before - after))

  claim meet_at(a, b, c, d, a.mix(b, part))

  if is_near_sky(a) and is_near_sky(b) and is_near_sky(c) and is_near_sky(d) {
    prove before.abs() <= 1e9 and after.abs() <= 1e9
    zero_is_part_way(before, after)
    spec at = a.mix(b, part)
    prove is_between(a.x, b.x, at.x)
    prove is_between(a.y, b.y, at.y)
    prove twice_area(a, b, at).abs() <= 0.001
    area_grows_evenly(a, b, c, d, part)
    prove twice_area(c, d, at).abs() <= 0.001
  }
}

proof fn zero_is_part_way(before: F64, after: F64) {
  require before.abs() <= 1e9 and after.abs() <= 1e9 and (before > 0.0) != (after > 0.0)

  spec part = before / (before - after)
  claim -1e-9 <= part <= 1.0 + 1e-9
  claim (before + (after - before) * part).abs() <= 1e-5
}

proof fn area_grows_evenly(a: Point, b: Point, c: Point, d: Point, part: F64) {
  require is_near_sky(a) and is_near_sky(b) and is_near_sky(c) and is_near_sky(d)
  require -1e-9 <= part <= 1.0 + 1e-9

  spec before = twice_area(c, d, a)
  spec after = twice_area(c, d, b)
  claim (twice_area(c, d, a.mix(b, part)) - (before + (after - before) * part)).abs() <= 0.0001
}
