// Where the body goes through the river's surface, and how hard.
import ../rules/plane { Point, distance, point }
import ./easing { ramp }
import ./world { World }

// The body throws no spray at the first speed, and all that it can at the second.
const sprayless_speed = 200.0
const full_spray_speed = 1600.0

// Speed along the surface counts for less than speed through it.
const glancing = point(0.4, 1)

// The dragon hovers once its pearl has stayed within `tremble` of one place for this many seconds,
// which is time for the head to cross the sky. Its own speed is no guide: a tail can lash for long
// after the head has stopped, and a resize makes the head lurch.
const seconds_to_hover = 1.5
const tremble = 10.0

// The body goes no further than this in a frame, even on a slow screen.
const longest_drift = 200.0

// A fresh breach is the head's if it's this near the snout, which may be well past it by then.
pub const leading_joints = 16

// A place where the body goes through the surface, at the joint that's this many from the snout.
// `force` is from 0 to 1, and a breach is fresh in the frame that it opens.
pub data Breach { joint: Int, x: F64, velocity: Point, force: F64, is_fresh: Bool }

// The dragon as it was last seen. Its pearl has been near `perch` for `still_for` seconds.
pub type Wake {
  body: List<Point>,
  places: List<F64>,
  perch: Point,
  is_tied: Bool,
  still_for: F64 = seconds_to_hover,
}

// A dragon that's first seen counts as hovering, wherever it is.
pub fn Wake.new(world: World) -> Wake {
  body = world.dragon.body()
  places = joints_at(world.surface(), body).map(index => body[index].x)
  Wake { body, places, perch: world.pearl, is_tied: world.is_tied() }
}

pub fn Wake.is_hovering(self) -> Bool { @still_for >= seconds_to_hover }

pub fn Wake.seconds_hovered(self) -> F64 { max(0.0, @still_for - seconds_to_hover) }

// Whether the snout has gone through the surface since the dragon was last seen.
pub fn Wake.has_head_crossed(self, world: World) -> Bool {
  (@body[0].y > world.surface()) != (world.dragon.snout().y > world.surface())
}

// Looks afresh at a dragon that a resize has moved. That's no plunge, and nor is the lurch after
// it.
pub fn Wake.restart(edit self, world: World) {
  self = Wake { ..Wake(world), still_for: max(@still_for, seconds_to_hover) }
}

// Call this each time that the world has advanced.
pub fn Wake.follow(edit self, world: World, seconds: F64) -> List<Breach> {
  claim every breach in result {
    goes_through(world, breach.joint)
      and identical(breach.x, world.dragon.joints[breach.joint].position.x)
  }

  claim if @is_hovering() { result.is_empty() }

  // A load drops as it's tied, though the pearl stays still.
  is_stirred = distance(world.pearl, @perch) > tremble or (world.is_tied() and not @is_tied)
  @still_for += seconds
  if is_stirred { (@perch, @still_for) = (world.pearl, 0.0) }
  vigor = ramp(@still_for, seconds_to_hover, seconds_to_hover / 2.0)

  body = world.dragon.body()
  joints = joints_at(world.surface(), body)

  // Each breach of the last frame has become the one that's now nearest to it, or else has closed.
  carried_on = @places.filter_map(x => {
    near = joints.filter(index => (body[index].x - x).abs() < longest_drift)
    near.min_by(index => (body[index].x - x).abs())
  })

  // The head's own breach is new, though an older one may just have closed beside it.
  heads = if @has_head_crossed(world) {
    joints.first_where(index => index < leading_joints)
  } else {
    none
  }

  breaches = joints.map(index => {
    // On a slow screen, the joint behind the head may have been going the other way a frame ago.
    mover = if heads == index { 0 } else { index }
    velocity = (body[mover] - @body[mover]) / seconds
    force = ramp((velocity * glancing).length() * vigor, sprayless_speed, full_spray_speed)
    is_fresh = heads == index or not carried_on.has(index)
    Breach { joint: index, x: body[index].x, velocity, force, is_fresh }
  })

  (@body, @places, @is_tied) = (body, breaches.map(breach => breach.x), world.is_tied())
  if @is_hovering() { [] } else { breaches }
}

// The joints that are on the other side of the surface from the one before.
fn joints_at(surface: F64, body: [Point]) -> List<Int> {
  claim every index in result {
    1 <= index < body.size and (body[index].y > surface) != (body[index - 1].y > surface)
  }

  var found = List<Int>()
  for index in 1..body.size {
    if (body[index].y > surface) != (body[index - 1].y > surface) { found.push(index) }
  }

  found
}

// These two check `joints_at`, so they mustn't call it.

pub spec fn goes_through(world: World, joint: Int) -> Bool {
  1 <= joint < world.dragon.joints.size and is_under(world, joint) != is_under(world, joint - 1)
}

pub spec fn is_under(world: World, joint: Int) -> Bool {
  0 <= joint < world.dragon.joints.size and world.dragon.joints[joint].position.y > world.surface()
}
