// Where the body goes through the river's surface, and how hard.
import ../rules/plane { Point, point }
import ./easing { ramp }
import ./idling { Idling }
import ./world { World }

// The body throws no spray at the first speed, and all that it can at the second.
const sprayless_speed = 200.0
const full_spray_speed = 1600.0

// Speed along the surface counts for less than speed through it.
const glancing = point(0.4, 1)

// The body goes no further than this in a frame, even on a slow screen.
const longest_drift = 200.0

// A fresh breach is the head's if it's this near the snout, which may be well past it by then.
pub const leading_joints = 16

// A place where the body goes through the surface, at the joint that's this many from the snout.
// `force` is from 0 to 1, and a breach is fresh in the frame that it opens.
pub data Breach { joint: Int, x: F64, velocity: Point, force: F64, is_fresh: Bool }

// The body as it was last seen, and how far across its breaches were.
pub type Wake { body: List<Point>, places: List<F64>, pub readonly idling: Idling }

pub fn Wake.new(world: World) -> Wake {
  body = world.dragon.body()
  places = joints_at(world.surface(), body).map(index => body[index].x)
  Wake { body, places, idling: Idling(world) }
}

// Whether the snout has gone through the surface since the dragon was last seen.
pub fn Wake.has_head_crossed(self, world: World) -> Bool {
  (@body[0].y > world.surface()) != (world.dragon.snout().y > world.surface())
}

// Looks afresh at a dragon that a resize has moved. That's no plunge, and nor is the lurch after
// it.
pub fn Wake.restart(edit self, world: World) {
  @idling.restart(world)
  self = Wake { ..Wake(world), idling: @idling }
}

// Call this each time that the world has advanced.
pub fn Wake.follow(edit self, world: World, seconds: F64) -> List<Breach> {
  claim every breach in result {
    goes_through(world, breach.joint)
      and identical(breach.x, world.dragon.joints[breach.joint].position.x)
  }

  claim if @idling.is_idle() { result.is_empty() }

  @idling.follow(world, seconds)
  body = world.dragon.body()
  joints = joints_at(world.surface(), body)

  // Each breach of the last frame has become the one that's now nearest to it, or else has closed.
  carried_on = @places.filter_map(x => {
    near = joints.filter(index => (body[index].x - x).abs() < longest_drift)
    near.min_by(index => (body[index].x - x).abs())
  })

  // The head's own breach is new, though an older one may just have closed beside it.
  heads = if @has_head_crossed(world) {
    joints.first_where(index => index < leading_joints)
  } else {
    none
  }

  breaches = joints.map(index => {
    // On a slow screen, the joint behind the head may have been going the other way a frame ago.
    mover = if heads == index { 0 } else { index }
    velocity = (body[mover] - @body[mover]) / seconds
    force =
      ramp((velocity * glancing).length() * @idling.vigor(), sprayless_speed, full_spray_speed)
    is_fresh = heads == index or not carried_on.has(index)
    Breach { joint: index, x: body[index].x, velocity, force, is_fresh }
  })

  (@body, @places) = (body, breaches.map(breach => breach.x))
  if @idling.is_idle() { [] } else { breaches }
}

// The joints that are on the other side of the surface from the one before.
fn joints_at(surface: F64, body: [Point]) -> List<Int> {
  claim every index in result {
    1 <= index < body.size and (body[index].y > surface) != (body[index - 1].y > surface)
  }

  var found = List<Int>()
  for index in 1..body.size {
    if (body[index].y > surface) != (body[index - 1].y > surface) { found.push(index) }
  }

  found
}

// These two check `joints_at`, so they mustn't call it.

pub spec fn goes_through(world: World, joint: Int) -> Bool {
  1 <= joint < world.dragon.joints.size and is_under(world, joint) != is_under(world, joint - 1)
}

pub spec fn is_under(world: World, joint: Int) -> Bool {
  0 <= joint < world.dragon.joints.size and world.dragon.joints[joint].position.y > world.surface()
}
