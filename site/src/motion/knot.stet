// How the dragon moves while it's tied. The stretch of its body that holds cloud keeps its shape,
// and swings from the head as a pendulum does. Only the neck and the tail bend.
import math { tau }
import ../rules/grips { Grip }
import ../rules/loops { Loop }
import ../rules/plane { Point, direction, distance, origin, point, turn_between }
import ../rules/water { Form, Puff, Water }
import ./dragon { Dragon, joint_count }
import ./easing { ramp }
import ./load { Load, Shift, is_too_wide }
import ./pendulum { Pendulum }
import ./puffs { nearly_full, quite_full }

// The body slips through the knot until about this many joints are ahead of it, but leaves the
// tail at least a few.
const neck_joints = 13
const least_tail_joints = 10
const seconds_per_slip = 0.014

// A loose end bends by up to this much at a joint, and the tail leans up to this far from pointing
// straight away from the load.
const sharpest_bend = 0.17
const widest_lean = 1.4

// A carry is gentle while the pearl is slower than this. Its speed is averaged over about
// `haste_lag` seconds, since a hand moves it in jerks.
const gentle_speed = 450.0
const haste_lag = 0.25

// A head that's far behind is in a hurry, even if the pearl has stopped. Its speed shows that,
// since it strains harder the further it has to go, even while the load holds it back. Only one
// part in this many counts as haste, or a head that's waiting for a load to ease aside would fling
// it.
const strain_per_haste = 9.0

// A head that's this far from its loop has pulled away, since a tied neck is never so long.
const pulled_away = 230.0

pub type Knot {
  pendulum: Pendulum = Pendulum(),
  // The room that each grip had when it was tied.
  rooms: List<Int>,
  since_slip: F64 = 0.0,
  // This follows the pearl, and is further behind it the faster that goes.
  trail: Point,
  // Whether the loops had been pulled tight when they were tied.
  is_tight: Bool,
}

pub fn Knot.new(held: [Grip], water: Water, snout: Point, pearl: Point) -> Knot {
  Knot {
    rooms: held.map(grip => Int(grip.noose.room)),
    trail: pearl,
    is_tight: held.all(grip => is_pulled_tight(grip, water, snout)),
  }
}

// Being full isn't enough, since a snug circle does that with no pull.
fn is_pulled_tight(grip: Grip, water: Water, snout: Point) -> Bool {
  is_away = grip.noose.corners.all(corner => distance(corner, snout) > pulled_away)
  water.fullness(grip.noose) >= quite_full and (is_away or grip.coils > 1)
}

// How fast the pearl has lately gone, leaving out all that it did before the knot was tied.
fn Knot.haste(self, pearl: Point) -> F64 { distance(@trail, pearl) / haste_lag }

// Whether the load is to be kept from spilling.
fn Knot.is_gentle(self, pearl: Point) -> Bool { not @is_tight and @haste(pearl) < gentle_speed }

// Moves the dragon and the cloud that it holds.
pub fn Knot.tow(
  edit self,
  edit dragon: Dragon,
  edit water: Water,
  load: Load,
  pearl: Point,
  air: Point,
  seconds: F64,
) {
  @trail = @trail.mix(pearl, easing.share(seconds, haste_lag))
  before = dragon.body()
  snout = dragon.haul(seconds, pearl)

  haste = max(@haste(pearl), dragon.speed / strain_per_haste)
  shift = @pendulum.swing(before, snout, load, water, air, haste, seconds)
  load.move(edit dragon, edit water, shift)
  @loosen(edit dragon, water, before, pearl, air.y, seconds)
}

// Nothing slips through a tied coil. So this puts back each puff of the load that has crossed the
// body since it was at its place in `spots`.
pub fn fence_in(edit water: Water, load: Load, nooses: [Loop], spots: [Point]) {
  for index in load.caught {
    form = water.puffs[index].form
    if nooses.any(noose => noose.turns_around(form.position) != noose.turns_around(spots[index])) {
      water.reshape_puff(index, Form { ..form, position: spots[index], velocity: origin })
    }
  }
}

// A nudge can be outrun, and mist can rise right inside a loop. So this puts out each puff that has
// got into a loop and can't come along: it isn't all in the air, it would make the load too wide,
// or the carry is gentle and there's no room to spare for it.
pub fn Knot.fence_out(
  self,
  edit water: Water,
  load: Load,
  nooses: [Loop],
  pearl: Point,
  air: Point,
) {
  var aboard = copy load.caught
  for index in 0..water.puffs.size {
    if aboard.has(index) { continue }
    form = water.puffs[index].form
    around = nooses.filter(noose => noose.winds_around(form.position))
    if around.is_empty() { continue }
    aboard.push(index)
    if not is_in_air(water.puffs[index], air)
        or is_too_wide(aboard, water, air)
        or (@is_gentle(pearl) and around.any(noose => water.fullness(noose) > nearly_full)) {
      _ = aboard.pop()
      water.reshape_puff(index, Form { ..form, position: way_out(form.position, nooses, air.y) })
    }
  }
}

// This goes by the size that the puff will have, since fresh mist is still growing.
fn is_in_air(puff: Puff, air: Point) -> Bool {
  (spot, radius) = (puff.form.position, puffs.radius_for(puff.drops))
  radius < spot.x < air.x - radius and radius < spot.y < air.y - radius
}

// A place near `spot` that's outside all the loops, and no further into the river.
fn way_out(spot: Point, nooses: [Loop], surface: F64) -> Point {
  var reach = 2.0
  loop {
    ring = List.filled_by(16, step => spot + direction(F64(step) * tau / 16.0) * reach)
    for place in ring {
      is_outside = not nooses.any(noose => noose.winds_around(place))
      if is_outside and place.y <= max(spot.y, surface) { return place }
    }

    reach *= 1.3
  }
}

// A snug loop that's carried gently swells to fit its vapor, though by well under a tenth.
pub fn Knot.give(
  self,
  edit dragon: Dragon,
  edit water: Water,
  load: Load,
  held: [Grip],
  pearl: Point,
  seconds: F64,
) {
  can_give = held.all(grip => @rooms.any(tied => 15 * (grip.noose.room - tied).abs() <= tied))
  if not (@is_gentle(pearl) and load.fullness > quite_full and can_give) { return }
  swelling = Shift { from: load.cloud, to: load.cloud, turn: point(1.0 + 0.15 * seconds, 0) }
  load.move(edit dragon, edit water, swelling)
}

// Has the load nudge the free puffs aside, though never out of the air.
pub fn Knot.make_way(
  self,
  edit water: Water,
  load: Load,
  body: [Point],
  pearl: Point,
  air: Point,
  seconds: F64,
) {
  fullness = if @is_gentle(pearl) { min(load.fullness, nearly_full) } else { load.fullness }
  for index in 0..water.puffs.size {
    if load.caught.has(index) { continue }
    form = water.puffs[index].form
    spot = form.position + puffs.nudge(form, body[load.first..=load.last], fullness) * seconds
    (low, high) = (form.position.min(origin + form.radius), form.position.max(air - form.radius))
    water.reshape_puff(index, Form { ..form, position: spot.max(low).min(high) })
  }
}

// Takes the load to its place in a sky of a new shape, as a whole.
pub fn Knot.rescale(
  edit self,
  edit dragon: Dragon,
  edit water: Water,
  load: Load,
  stretch: Point,
  air: Point,
) {
  @trail *= stretch
  var shift = Shift { from: load.cloud, to: load.cloud * stretch }
  shift.to += load.way_back(water, shift, air)
  load.move(edit dragon, edit water, shift)
}

// The neck bends, the tail trails and the body slips, but none of them if that would change a
// catch.
fn Knot.loosen(
  edit self,
  edit dragon: Dragon,
  water: Water,
  before: [Point],
  pearl: Point,
  surface: F64,
  seconds: F64,
) {
  spots = water.spots()
  nooses = loops.find(dragon.body())
  held = grips.find(nooses, spots)
  if held.is_empty() { return }
  load = Load.of(nooses, held, water)
  center = plane.middle(dragon.body()[load.first..=load.last])

  @try_pose(edit dragon, with_neck(dragon, load, center, pearl, seconds), held, spots)
  @try_pose(edit dragon, with_tail(dragon, before, load, center, surface, seconds), held, spots)
  @since_slip += seconds
  if @since_slip >= seconds_per_slip and slipped(dragon.body(), load) is some(body) {
    @since_slip = 0
    @try_pose(edit dragon, body, held, spots)
  }
}

fn Knot.try_pose(self, edit dragon: Dragon, body: [Point], held: [Grip], spots: [Point]) {
  after = grips.find(loops.find(body), spots)
  is_kept = held.all(grip => after.any(other => @keeps(grip, other)))
  if is_kept and after.size == held.size { dragon.lay(body) }
}

// A small change of room is measured from when it was tied, so that they can't add up.
fn Knot.keeps(self, before: Grip, after: Grip) -> Bool {
  room = after.noose.room
  after.caught == before.caught
    and after.coils == before.coils
    and (room == before.noose.room or @rooms.any(tied => 25 * (room - tied).abs() <= tied))
}

// Each joint takes the place of its neighbor, which leaves the loops just as they were. This is
// none if the neck needs no more or less.
fn slipped(body: [Point], load: Load) -> List<Point>? {
  last = joint_count - 1
  if load.first > neck_joints + 1 { return body[1..] + [body[last] * 2.0 - body[last - 1]] }
  if load.first >= neck_joints or last - load.last <= least_tail_joints { return none }
  [body[0] * 2.0 - body[1]] + body[..last]
}

// The neck reaches out from the load, and leans toward a pearl that's getting away.
fn with_neck(dragon: Dragon, load: Load, center: Point, pearl: Point, seconds: F64) -> List<Point> {
  body = dragon.body()
  end = body[..=load.first + 1].reversed()
  to_pearl = (pearl - dragon.snout()).normalize_or_zero()
  eagerness = ramp(distance(pearl, dragon.snout()), 32, 70)
  neck = bent(end, (index, root, way) => {
    outward = (root - center).normalize_or_zero()
    lean = outward.cross(to_pearl) * eagerness * ramp(F64(index), 3, F64(neck_joints))
    wanted = outward.rotate(direction(lean))
    way.rotate(direction(turn_between(way, wanted) * easing.share(seconds, 0.16)))
  })

  neck.reversed() + body[load.first + 2..]
}

// Each joint of the tail stays near where it was, but ripples, sinks and floats on the river.
fn with_tail(
  dragon: Dragon,
  before: [Point],
  load: Load,
  center: Point,
  surface: F64,
  seconds: F64,
) -> List<Point> {
  body = dragon.body()
  start = load.last - 1
  side = 1.0.copysign((body[start] - center).cross(body[start + 1] - body[start]))
  head = distance(body[0], center)

  // A load on the river pushes the tail along as a whole, or that would buckle and lash the water.
  slide = center.x - plane.middle(before[load.first..=load.last]).x
  is_afloat = body[load.first..=load.last].any(joint => joint.y > surface)
  is_pushed = is_afloat and slide * (body[joint_count - 1].x - center.x) > 0.0
  push = if is_pushed { point(slide, 0) } else { origin }
  tail = bent(body[start..], (index, root, way) => {
    was = before[start + index]
    link = was - before[start + index - 1]
    ripple = way.perpendicular() * ((F64(index) * 0.2 - dragon.age * 3.2).sin() * 45.0)
    sinking = point(0, 50.0 - 250.0 * ramp(was.y, surface - 50.0, surface + 30.0))

    // Aiming a few joints further on keeps it from zigzagging.
    trailing = was + push + link * 3.0 + (ripple + sinking) * seconds - root

    // It never turns back to the load, and it leans away from the neck until it's past the head.
    // One that was tied in some other way is brought round gently.
    outward = (root - center).normalize_or_zero()
    (lean, give) = (turn_between(outward, way) * side, 4.0 * seconds)
    least = easing.mix(0.6, -widest_lean, ramp(distance(root, center), head, head + 150.0))
    allowed = (turn_between(outward, trailing) * side).clamp(
      min(least, lean + give),
      max(widest_lean, lean - give),
    )
    outward.rotate(direction(allowed * side))
  })

  body[..start] + tail
}

// Lays out a loose end again, from its first two joints, which stay put. `aim` is given a joint's
// number, the new place of the one before it and the way that it pointed, and returns its new way.
fn bent(end: [Point], aim: fn(Int, Point, Point) -> Point) -> List<Point> {
  var joints: List<Point> = [end[0], end[1]]
  for index in 2..end.size {
    (root, link) = (joints[index - 1], end[index] - end[index - 1])
    onward = (root - joints[index - 2]).normalize_or_zero()

    // A sharper bend that's already there straightens out over some steps.
    sharpest = max(sharpest_bend, 0.95 * turn_between(end[index - 1] - end[index - 2], link).abs())
    bend = turn_between(onward, aim(index, root, link.normalize_or_zero()))
    joints.push(root + onward.rotate(direction(bend.clamp(-sharpest, sharpest))) * link.length())
  }

  joints
}
