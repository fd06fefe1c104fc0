// Poses a tied dragon's neck and tail, which are the only parts of it that bend.
import ../rules/grips { Grip }
import ../rules/loops
import ../rules/plane { Point, direction, distance, origin, point, turn_between }
import ../rules/water { Water }
import ./dragon { Dragon, joint_count }
import ./easing { ramp }
import ./load { Load }
import ./rooms { Rooms }

// The body slips through the knot until about this many joints are ahead of it, but leaves the
// tail at least a few.
const neck_joints = 13
const least_tail_joints = 10
const seconds_per_slip = 0.014

// A loose end bends by up to this much at a joint, and the tail leans up to this far from pointing
// straight away from the load.
const sharpest_bend = 0.17
const widest_lean = 1.4

pub type Ends { since_slip: F64 = 0.0 }

pub fn Ends.new() -> Ends { Ends {} }

// The neck bends, the tail trails and the body slips, but none of them if that would change a
// catch. `before` is the body as it was a step ago.
pub fn Ends.pose(
  edit self,
  edit dragon: Dragon,
  water: Water,
  rooms: Rooms,
  before: [Point],
  pearl: Point,
  surface: F64,
  seconds: F64,
) {
  spots = water.spots()
  nooses = loops.find(dragon.body())
  held = grips.find(nooses, spots)
  if held.is_empty() { return }
  load = Load.of(nooses, held, water)
  center = plane.middle(dragon.body()[load.first..=load.last])

  try_pose(edit dragon, with_neck(dragon, load, center, pearl, seconds), held, spots, rooms)
  try_pose(
    edit dragon,
    with_tail(dragon, before, load, center, surface, seconds),
    held,
    spots,
    rooms,
  )
  @since_slip += seconds
  if @since_slip >= seconds_per_slip and slipped(dragon.body(), load) is some(body) {
    @since_slip = 0
    try_pose(edit dragon, body, held, spots, rooms)
  }
}

fn try_pose(edit dragon: Dragon, body: [Point], held: [Grip], spots: [Point], rooms: Rooms) {
  after = grips.find(loops.find(body), spots)
  is_kept = held.all(grip => after.any(other => is_same_catch(grip, other, rooms)))
  if is_kept and after.size == held.size { dragon.lay(body) }
}

fn is_same_catch(before: Grip, after: Grip, rooms: Rooms) -> Bool {
  room = after.noose.room
  after.caught == before.caught
    and after.coils == before.coils
    and (room == before.noose.room or rooms.may_bend_to(room))
}

// Each joint takes the place of its neighbor, which leaves the loops just as they were. This is
// none if the neck needs no more or less.
fn slipped(body: [Point], load: Load) -> List<Point>? {
  last = joint_count - 1
  if load.first > neck_joints + 1 { return body[1..] + [body[last] * 2.0 - body[last - 1]] }
  if load.first >= neck_joints or last - load.last <= least_tail_joints { return none }
  [body[0] * 2.0 - body[1]] + body[..last]
}

// The neck reaches out from the load, and leans toward a pearl that's getting away.
fn with_neck(dragon: Dragon, load: Load, center: Point, pearl: Point, seconds: F64) -> List<Point> {
  body = dragon.body()
  end = body[..=load.first + 1].reversed()
  to_pearl = (pearl - dragon.snout()).normalize_or_zero()
  eagerness = ramp(distance(pearl, dragon.snout()), 32, 70)
  neck = bent(end, (index, root, way) => {
    outward = (root - center).normalize_or_zero()
    lean = outward.cross(to_pearl) * eagerness * ramp(F64(index), 3, F64(neck_joints))
    wanted = outward.rotate(direction(lean))
    way.rotate(direction(turn_between(way, wanted) * easing.share(seconds, 0.16)))
  })

  neck.reversed() + body[load.first + 2..]
}

// Each joint of the tail stays near where it was, but ripples, sinks and floats on the river.
fn with_tail(
  dragon: Dragon,
  before: [Point],
  load: Load,
  center: Point,
  surface: F64,
  seconds: F64,
) -> List<Point> {
  body = dragon.body()
  start = load.last - 1
  side = 1.0.copysign((body[start] - center).cross(body[start + 1] - body[start]))
  head = distance(body[0], center)

  // A load on the river pushes the tail along as a whole, or that would buckle and lash the water.
  slide = center.x - plane.middle(before[load.first..=load.last]).x
  is_afloat = body[load.first..=load.last].any(joint => joint.y > surface)
  is_pushed = is_afloat and slide * (body[joint_count - 1].x - center.x) > 0.0
  push = if is_pushed { point(slide, 0) } else { origin }
  tail = bent(body[start..], (index, root, way) => {
    was = before[start + index]
    link = was - before[start + index - 1]
    ripple = way.perpendicular() * ((F64(index) * 0.2 - dragon.age * 3.2).sin() * 45.0)
    sinking = point(0, 50.0 - 250.0 * ramp(was.y, surface - 50.0, surface + 30.0))

    // Aiming a few joints further on keeps it from zigzagging.
    trailing = was + push + link * 3.0 + (ripple + sinking) * seconds - root

    // It never turns back to the load, and it leans away from the neck until it's past the head.
    // One that was tied in some other way is brought round gently.
    outward = (root - center).normalize_or_zero()
    (lean, give) = (turn_between(outward, way) * side, 4.0 * seconds)
    least = easing.mix(0.6, -widest_lean, ramp(distance(root, center), head, head + 150.0))
    allowed = (turn_between(outward, trailing) * side).clamp(
      min(least, lean + give),
      max(widest_lean, lean - give),
    )
    outward.rotate(direction(allowed * side))
  })

  body[..start] + tail
}

// Lays out a loose end again, from its first two joints, which stay put. `aim` is given a joint's
// number, the new place of the one before it and the way that it pointed, and returns its new way.
fn bent(end: [Point], aim: fn(Int, Point, Point) -> Point) -> List<Point> {
  var joints: List<Point> = [end[0], end[1]]
  for index in 2..end.size {
    (root, link) = (joints[index - 1], end[index] - end[index - 1])
    onward = (root - joints[index - 2]).normalize_or_zero()

    // A sharper bend that's already there straightens out over some steps.
    sharpest = max(sharpest_bend, 0.95 * turn_between(end[index - 1] - end[index - 2], link).abs())
    bend = turn_between(onward, aim(index, root, link.normalize_or_zero()))
    joints.push(root + onward.rotate(direction(bend.clamp(-sharpest, sharpest))) * link.length())
  }

  joints
}
