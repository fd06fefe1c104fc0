// How the dragon moves. Its head chases the pearl, its body slides along the curve that the head
// has drawn, and that curve sways, sags and tightens. Speeds are in units a second.
import math { pi, tau }
import ../rules/plane { Point, angle_of, direction, distance, origin, point, turn_between }
import ./easing { approach, ramp }
import ./oval { Oval }
import ./spine { Joint }

pub const joint_count = 150
pub const joint_spacing = 14.0

// The snout stops this far from the pearl. That's more than the radius of its tightest turn, so it
// can't end up circling a pearl that it never reaches.
pub const reach = 30.0
const tightest_turn = 27.0
const top_speed = 1800.0

// Each coil lies this much outside the one before, which leaves a gap for cloud to bulge through.
const coil_gap = 34.0

// These set the feel of the body.
const gravity = 90.0
const air_drag = 4.0
const stiffness = 220.0
const tension = 0.035
const fling = 6.0
const lurch = 0.12
const swimming = 170.0
const vapor_pressure = 110.0
const poise = 30.0
const rounding = 3.0

// A loop that holds cloud drags along this many joints on each side of its crossing.
const dragged_joints = 20.0

// With less pull than this, the dragon hovers.
const least_pull = 1.0

// A stretch of the body that's drawn in toward `center` by pulling, and can't get nearer than
// `radius`. Its innermost coil runs toward the head from the joint `core`. If it holds cloud,
// it has a `shape`, and is rounded as it's drawn in.
pub data Cinch { first: Int, last: Int, core: Int, center: Point, radius: F64, shape: Oval? = none }

pub type Dragon {
  pub readonly joints: List<Joint>,
  // Each joint's roll is 1 if its back is up when it flies to the right, and -1 if to the left.
  pub readonly rolls: List<F64>,
  pub readonly speed: F64 = 0.0,
  // The speed of the last moment, which lingers as the strain in a rope does.
  pub readonly pull: F64 = 0.0,
  heading: F64 = 0.0,
  // The curve that the forces act on, and that the joints are then laid along.
  track: List<Joint>,
  // The track as it was when the dragon was last pulled.
  perch: List<Joint>,
  // How much longer the body is than at rest, as a share of that length, and how fast that's
  // growing.
  stretch: F64 = 0.0,
  stretching: F64 = 0.0,
  // This is positive if it has lately flown to the right.
  rightward: F64 = 1.0,
  pub readonly age: F64 = 0.0,
}

// A dragon that's flying to the right, with its body in waves behind it.
pub fn Dragon.new(snout: Point) -> Dragon {
  waves = List.filled_by(joint_count, i => {
    Joint { position: snout + point(F64(-i) * joint_spacing, 60.0 - (F64(i) * 0.16).cos() * 60.0) }
  })

  joints = spine.thread(waves, joint_count, joint_spacing)
  Dragon { joints, rolls: List.filled(joint_count, 1.0), track: joints, perch: joints }
}

pub fn Dragon.snout(self) -> Point { @joints[0].position }

pub fn Dragon.body(self) -> List<Point> {
  // Loops are looked for in all of the body, from the snout to the tail.
  claim result.size == @joints.size
  claim every i, joint in @joints { identical(result[i], joint.position) }

  @joints.map(joint => joint.position)
}

// Stretches the curve that the body lies along, which keeps its own length.
pub fn Dragon.rescale(edit self, stretch: Point) {
  for edit joint in @joints { joint.position *= stretch }
  @joints = spine.thread(@joints, joint_count, joint_spacing)
  @renew_track()
}

// The springs are stable for steps of up to a fiftieth of a second. The body floats on `surface`.
pub fn Dragon.advance(edit self, seconds: F64, pearl: Point, cinches: [Cinch], surface: F64) {
  @age += seconds
  old_velocity = direction(@heading) * @speed
  snout = @chase(seconds, pearl)
  jolt = old_velocity - direction(@heading) * @speed

  @sway(seconds, jolt, cinches, surface)
  @spring(seconds)
  @roll_upright(seconds)

  // A hovering dragon keeps its track. If that were renewed too, each step's small change would be
  // kept for good: the ripples would carry the body off, and its stiffness would shrink each loop.
  is_flying = @pull >= least_pull
  if is_flying and distance(snout, @snout()) > 0.001 { @track.insert(0, Joint { position: snout }) }
  @joints = spine.thread(@track, joint_count, joint_spacing * (1.0 + @stretch))
  if is_flying { @renew_track() }
}

fn Dragon.renew_track(edit self) {
  @track = @joints
  @perch = @joints
}

// While the dragon is tied, this takes the place of `advance`. It returns where the head would get
// to, and leaves the body for the knot to `lay`. The head is a little slower, with its load.
pub fn Dragon.haul(edit self, seconds: F64, pearl: Point) -> Point {
  @age += seconds
  @roll_upright(seconds)
  to_go = pearl - direction(@heading) * reach - @snout()
  @speed_up(seconds, to_go.length() * 12.0)
  @snout() + plane.at_most(to_go, @speed * seconds)
}

// Puts each joint in a new place, at rest.
pub fn Dragon.lay(edit self, body: [Point]) {
  @joints = body.map(position => Joint { position })
  @heading = angle_of(body[0] - body[2])
  @renew_track()
}

fn Dragon.speed_up(edit self, seconds: F64, wanted: F64) {
  approach(edit @speed, min(wanted, top_speed), seconds, 0.03)
  approach(edit @pull, @speed, seconds, if @speed > @pull { 0.1 } else { 0.35 })
}

// Turns and speeds the head toward the pearl, and returns where the snout gets to.
fn Dragon.chase(edit self, seconds: F64, pearl: Point) -> Point {
  to_pearl = pearl - @snout()
  gap = max(0.0, to_pearl.length() - reach)
  @speed_up(seconds, gap * 20.0)

  travel = min(@speed * seconds, gap)
  widest = travel / tightest_turn
  turn = turn_between(direction(@heading), to_pearl).clamp(-widest, widest)
  @heading = (@heading + turn).floor_mod(tau)
  @snout() + direction(@heading) * travel
}

// When the head stops or swerves, the body carries on by part of that `jolt`.
fn Dragon.sway(edit self, seconds: F64, jolt: Point, cinches: [Cinch], surface: F64) {
  pushes = List.filled_by(joint_count, index => @push_on(index, cinches, surface))
  for index, push in pushes {
    edit joint = @track[index]
    joint.sway += push * seconds + jolt * (lurch * tailward(index))
    joint.sway *= 1.0 - air_drag * seconds

    // The head and the neck hold their course.
    joint.position += joint.sway * (seconds * ramp(F64(index), 1, 9))
  }
}

fn tailward(index: Int) -> F64 { F64(index) / F64(joint_count - 1) }

// The sum of the forces on a joint.
fn Dragon.push_on(self, index: Int, cinches: [Cinch], surface: F64) -> Point {
  position = @track[index].position
  bend = spine.bend(@track, index)
  kink = bend * 2.0 - spine.bend(@track, index - 1) - spine.bend(@track, index + 1)

  // A dragon at rest hovers, so that a loop stays where it was left.
  weight = gravity * ramp(@pull, 0, 40) - max(0.0, position.y - surface) * 12.0
  to_perch = @perch[index].position - position
  push = kink * stiffness + point(0, weight) + to_perch * poise

  match cinches.first_where(cinch => cinch.first <= index <= cinch.last) {
    some(cinch) => push + cinch.push_on(index, position, @pull)
    none => push + bend * (tension * @pull) + @play(index) + @dragging(index, cinches)
  }
}

// A wide loop takes its crossing along as it shrinks, or it would be drawn out into a neck there.
fn Dragon.dragging(self, index: Int, cinches: [Cinch]) -> Point {
  var push = origin
  for cinch in cinches {
    shape = cinch.shape else continue
    beyond = max(cinch.first - index, index - cinch.last)
    share = ramp(F64(beyond), dragged_joints, 4) * wideness(shape)
    push += cinch.push_on(index, @track[index].position, @pull) * share
  }

  push
}

// This is 0 for a loop that's snug around one cloud, and 1 for one with far to go.
fn wideness(shape: Oval) -> F64 { ramp(shape.length, 110, 160) }

// A stretch that's free ripples as it swims, and toward the tail it swings wide of each turn.
fn Dragon.play(self, index: Int) -> Point {
  ripple = (F64(index) * 0.26 - @age * 3.2).sin() * swimming * (0.5 + tailward(index))
  outward = -spine.bend(@track, index, reach: 4) * (fling * tailward(index) * ramp(@speed, 0, 700))
  spine.tangent(@track, index).perpendicular() * ripple + outward
}

fn Cinch.push_on(self, index: Int, position: Point, pull: F64) -> Point {
  away = distance(position, @center)
  inward = (@center - position).normalize_or_zero()
  if away < @radius { return inward * ((away - @radius) * vapor_pressure) }

  // The body on each side of the innermost coil lies around that in a spiral.
  headward = F64(@core - index) * joint_spacing
  wrapped = if index > @core { -headward } else { max(0.0, headward - 0.8 * tau * @radius) }
  slack = away - (@radius * @radius + wrapped * coil_gap / pi).sqrt()

  // The loop gives up its length faster than the head takes it away, to make up for its inertia.
  // A coil that has slipped inside its place is eased back out.
  hauling = 1.9 * pull * air_drag
  all_round = inward * (hauling / tau * (slack / 30.0).clamp(-0.5, 1))
  shape = @shape else return all_round

  // A long loop comes in by its ends until it's round, since its sides would meet and pinch it.
  // Each step that both ends take gives up four of the body.
  place = shape.place_of(position)
  endwise = shape.axis * (-hauling / 4.0 * place.x.clamp(-1.3, 1.3))
  oblong = ramp(shape.length / shape.width, 1.15, 1.7)

  // A waist fills out toward the oval.
  dent = (1.0 - place.length()).clamp(0, 0.5)
  all_round.mix(endwise, oblong) - inward * (dent * rounding * pull * wideness(shape))
}

// Speed stretches the body, and it bounces a little when it's let go.
fn Dragon.spring(edit self, seconds: F64) {
  wanted = 0.05 * ramp(@speed, 0, 1400)
  @stretching += ((wanted - @stretch) * 50.0 - @stretching * 4.0) * seconds
  @stretch += @stretching * seconds
}

// After a while upside down, the head rolls over, and the twist runs down the body as in a ribbon.
fn Dragon.roll_upright(edit self, seconds: F64) {
  approach(edit @rightward, @heading.cos(), seconds, 0.5)
  side = if @rightward.abs() > 0.45 { @rightward } else { @rolls[0] }
  approach(edit @rolls[0], 1.0.copysign(side), seconds, 0.07)

  share = min(1.0, seconds * 50.0)
  for i in reverse 1..joint_count { @rolls[i] += (@rolls[i - 1] - @rolls[i]) * share }
}
