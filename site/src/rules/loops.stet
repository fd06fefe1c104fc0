// Wherever the body crosses itself, the stretch between the two strands is a loop.
import ./outline
import ./plane { Point }
import ./strands

// A drop of vapor needs this much of the sky's area.
pub const area_per_drop = 130.0

pub type Loop {
  // The body's joints from `first` to `last` are in the loop.
  pub readonly first: Int,
  pub readonly last: Int,
  // The crossing, and then those joints.
  pub readonly corners: List<Point>,
  // How many drops of vapor fit inside.
  pub readonly room: Size,
}
  claim is_room_in(@room, outline.enclosed_area(@corners))

// The room is the fewest drops that cover the area. The whole sky would hold some 10,000.
spec fn is_room_in(room: Size, area: F64) -> Bool {
  drops = area / area_per_drop
  if 0.0 <= drops <= 1e9 { F64(room) == drops.ceil() }
}

pub fn Loop.new(first: Int, last: Int, take corners: List<Point>) -> Loop {
  room = (outline.enclosed_area(corners) / area_per_drop).ceil().to_int_clamped(0, 1 << 56)
  Loop { first, last, corners, room }
}

// How many times the loop goes around `spot`, in whichever direction.
pub fn Loop.turns_around(self, spot: Point) -> Int { outline.winding(@corners, spot).abs() }

pub fn Loop.winds_around(self, spot: Point) -> Bool {
  // The claims about catching and rain all rest on this function, so it has its own.
  claim result == (outline.winding(@corners, spot) != 0)
  claim not result or @corners.any(corner => corner.y > spot.y)

  outline.winding(@corners, spot) != 0
}

pub fn Loop.center(self) -> Point { plane.middle(@corners) }

// Returns a loop for each crossing, with the tightest first.
pub fn find(joints: [Point]) -> List<Loop> {
  claim are_loops_of(result, joints)
  claim is_tightest_first(result)

  // `meet_at` doesn't say where a crossing is if it's far outside the sky, so this does.
  claim every found in result {
    (i, j) = (found.first, found.last)
    identical(
      found.corners.first(),
      strands.crossing(joints[i - 1], joints[i], joints[j], joints[j + 1]),
    )
  }

  var loops = List<Loop>()
  for first in 1..joints.size {
    invariant every found in loops { is_stretch_of(joints, found) }

    for last in first + 1..joints.size - 1 {
      invariant is_found_before(loops, joints, first, last)

      at = strands.crossing(joints[first - 1], joints[first], joints[last], joints[last + 1])
        else continue
      var corners: List<Point> = [at]
      corners.extend(joints[first..last + 1])
      loops.push(Loop(first, last, corners))
    }
  }

  loops.sort_by(found => found.room)
  prove every found in loops { is_stretch_of(joints, found) }
  loops
}

// Each loop is a stretch of the body itself, closed at a crossing, and each crossing has one loop.
pub spec fn are_loops_of(loops: [Loop], joints: [Point]) -> Bool {
  (every found in loops { is_stretch_of(joints, found) }) and every first in 1..joints.size {
    every last in 0..joints.size {
      count_between(loops, first, last) == Int(crosses_itself(joints, first, last))
    }
  }
}

pub spec fn is_tightest_first(loops: [Loop]) -> Bool {
  every later in 0..loops.size {
    every earlier in 0..later { loops[earlier].room <= loops[later].room }
  }
}

spec fn count_between(loops: [Loop], first: Int, last: Int) -> Int {
  loops.count(found => found.first == first and found.last == last)
}

// The search has got as far as this pair of joints, and has a loop for each crossing before it.
spec fn is_found_before(loops: [Loop], joints: [Point], first: Int, last: Int) -> Bool {
  every i in 1..joints.size {
    every j in 0..joints.size {
      is_done = i < first or (i == first and j < last)
      count_between(loops, i, j) == Int(is_done and crosses_itself(joints, i, j))
    }
  }
}

pub spec fn is_stretch_of(joints: [Point], found: Loop) -> Bool {
  (first, last) = (found.first, found.last)
  crosses_itself(joints, first, last)
    and found.corners.first() is some(at)
    and strands.meet_at(joints[first - 1], joints[first], joints[last], joints[last + 1], at)
    and identical(found.corners[1..], joints[first..last + 1])
}

// Whether the strand that leads into joint `first` crosses the one that leads out of `last`. That's
// any two strands that don't share a joint.
spec fn crosses_itself(joints: [Point], first: Int, last: Int) -> Bool {
  1 <= first
    and first < last < joints.size - 1
    and strands.cross(joints[first - 1], joints[first], joints[last], joints[last + 1])
}
