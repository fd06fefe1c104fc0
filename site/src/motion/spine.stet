// A spine is a row of evenly spaced joints, from the snout to the tail.
import ../rules/plane { Point, distance, origin }

// `sway` is how fast the curve itself is moving at this joint, apart from the body's sliding
// along it.
pub data Joint { position: Point, sway: Point = origin }

// The direction toward the tail.
pub fn tangent(joints: [Joint], index: Int) -> Point {
  behind = joints[min(index + 1, joints.size - 1)].position
  (behind - joints[max(index - 1, 0)].position).normalize_or_zero()
}

// Lays `count` joints along a track from its start, and carries straight on if it runs out. This is
// what makes the body follow the head, and keep its length however it's pushed about.
pub fn thread(track: [Joint], count: Int, spacing: F64) -> List<Joint> {
  require track.size >= 2

  var joints = List<Joint>()
  var ahead = 0.0
  for index in 0..track.size - 1 {
    length = distance(track[index].position, track[index + 1].position)
    while ahead < length and joints.size < count {
      joints.push(between(track, index, ahead / length))
      ahead += spacing
    }

    ahead -= length
  }

  end = track[track.size - 1]
  while joints.size < count {
    joints.push(Joint { ..end, position: end.position + tangent(track, track.size - 1) * ahead })
    ahead += spacing
  }

  joints
}

// A place part of the way from one joint to the next, on a cubic curve. A straight line would cut
// each corner a little on every frame, and loops would shrink with nobody pulling.
fn between(track: [Joint], index: Int, part: F64) -> Joint {
  (from, to) = (track[index], track[index + 1])
  chord = to.position - from.position
  leaving = tangent(track, index) * chord.length() - chord
  arriving = chord - tangent(track, index + 1) * chord.length()
  bow = leaving.mix(arriving, part) * (part * (1.0 - part))
  Joint { position: from.position + chord * part + bow, sway: from.sway.mix(to.sway, part) }
}

// Points toward the inside of the curve, and is longer where that's sharper. It compares a joint
// with those `reach` to each side, and is zero near the ends.
pub fn bend(joints: [Joint], index: Int, reach: Int = 1) -> Point {
  if index < reach or index + reach >= joints.size { return origin }
  joints[index - reach].position + joints[index + reach].position - joints[index].position * 2.0
}
