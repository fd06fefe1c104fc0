// How a load swings from the head, and how it meets the river and the window's sides.
import ../rules/plane { Point, direction, distance, origin, point, turn_between }
import ../rules/water { Water }
import ./easing { ramp }
import ./load { Load, Shift }

// These set the feel of the load. The spin is in radians a second.
const gravity = 1800.0
const air_drag = 1.8
const water_drag = 6.0
const buoyancy = 18.0
const fastest_spin = 6.0

// A load that's pressed onto the river slides aside at most this much faster than the pearl goes.
const easing_speed = 70.0

// The cloud has to be both at arm's length from the head and in the air, and putting either right
// upsets the other. So they take turns, which brings it nearer to both each time. After this many
// passes, the head makes up what's left.
const settling_passes = 4

// `velocity` is that of the load's cloud.
pub type Pendulum { velocity: Point = origin }

pub fn Pendulum.new() -> Pendulum { Pendulum {} }

// Returns how the tied dragon moves, as its head tries to get to `snout`. `haste` is how fast it's
// being led.
pub fn Pendulum.swing(
  edit self,
  body: [Point],
  snout: Point,
  load: Load,
  water: Water,
  air: Point,
  haste: F64,
  seconds: F64,
) -> Shift {
  @fall(body[load.first..=load.last], air.y, seconds)

  // A load that's tied at the edge of the air is moved in, but that mustn't set it swinging.
  inward = load.way_back(water, Shift { from: origin, to: origin }, air)
  start = load.cloud + inward
  var shift = Shift { from: body[0], to: snout + inward }, goal = start + @velocity * seconds

  // The head gives way under a load that's high above it, or that could be wedged in a corner.
  shortfall = distance(load.cloud, body[0]) - distance(goal, shift.to)
  if goal.y < snout.y and shortfall > 0.0 {
    shift.to += (snout - goal).normalize_or_zero() * (shortfall * ramp(air.y - goal.y, 150, 300))
  }

  // A load that meets the river or a side of the window slides along it, and then stops the head.
  arm = load.cloud - body[0]
  var back = origin, spin = fastest_spin
  for _ in 0..settling_passes {
    // From under the head, it would have to shoot aside to keep up with even the slowest descent.
    // So the head waits for it.
    if back.y < 0.0 {
      spin = min(fastest_spin, (haste + easing_speed) / arm.length())
      goal.x -= back.y * way_aside(arm, snout, air)
    }

    turn = turn_between(arm, goal - shift.to)
    shift.turn = direction(turn.clamp(-spin * seconds, spin * seconds))
    back = load.way_back(water, shift, air)
    goal = shift.of(load.cloud) + back
  }

  shift.to += back
  @velocity = (goal - start) / seconds
  shift
}

// The load's weight speeds it up, and the river buoys up its coils and drags on them.
fn Pendulum.fall(edit self, coils: [Point], surface: F64, seconds: F64) {
  lowest = coils.map(joint => joint.y).max() else panic("there's no load")
  weight = gravity - max(0.0, lowest - surface + 40.0) * buoyancy
  drag = air_drag + water_drag * ramp(lowest, surface, surface + 60.0)
  @velocity += (point(0, weight) - @velocity * drag) * seconds
}

// Which way to edge a load that's on the river, right under the head: the way that it leans, unless
// it would be cornered there. This is 1 for the right, and fades to 0 once it's well to one side.
fn way_aside(arm: Point, snout: Point, air: Point) -> F64 {
  room = if arm.x < 0.0 { snout.x } else { air.x - snout.x }
  is_cornered = room < min(1.5 * arm.length(), 0.45 * air.x)
  side = if is_cornered { -arm.x } else { arm.x }
  ramp(arm.x.abs(), 0.4 * arm.length(), 0.2 * arm.length()).copysign(side)
}
