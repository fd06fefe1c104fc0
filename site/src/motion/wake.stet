// Where the body goes through the river's surface, and how hard.
import ../rules/plane { Point, point }
import ./easing { ramp }
import ./idling { Idling }
import ./world { World }

// The body throws no spray at the first speed, and all that it can at the second.
const sprayless_speed = 200.0
const full_spray_speed = 1600.0

// Speed along the surface counts for less than speed through it.
const glancing = point(0.4, 1)

// The body goes no further than this in a frame, even on a slow screen.
const longest_drift = 200.0

// A breach is the head's if it opens this near the snout, which may be well past it by then.
const leading_joints = 16

// A place where the body goes through the surface, at the joint that's this many from the snout.
// `force` is from 0 to 1. A breach is fresh in the frame that it opens, and only then can it be the
// head's.
pub data Breach { joint: Int, x: F64, velocity: Point, force: F64, is_fresh: Bool, is_heads: Bool }

// What one frame has shown. The head has plunged if its snout has just gone under.
pub data Sighting { breaches: List<Breach>, has_plunged: Bool }

// The body as it was last seen, and how far across its breaches were.
pub type Wake { body: List<Point>, places: List<F64>, pub readonly idling: Idling }

pub fn Wake.new(world: World) -> Wake {
  body = world.dragon.body()
  places = joints_at(world.surface(), body).map(index => body[index].x)
  Wake { body, places, idling: Idling(world) }
}

// Looks afresh at a dragon that a resize has moved. That's no plunge, and nor is the lurch after
// it.
pub fn Wake.restart(edit self, world: World) {
  @idling.restart(world)
  self = Wake { ..Wake(world), idling: @idling }
}

// Call this each time that the world has advanced.
pub fn Wake.follow(edit self, world: World, seconds: F64) -> Sighting {
  claim every breach in result.breaches { is_breach_of(world, breach) }
  claim if @idling.is_idle() { result.breaches.is_empty() }

  @idling.follow(world, seconds)
  (body, surface) = (world.dragon.body(), world.surface())
  is_snout_under = body[0].y > surface
  has_snout_crossed = is_snout_under != (@body[0].y > surface)
  breaches = @find_breaches(body, surface, has_snout_crossed, seconds)
  (@body, @places) = (body, breaches.map(breach => breach.x))
  Sighting {
    breaches: if @idling.is_idle() { [] } else { breaches },
    has_plunged: has_snout_crossed and is_snout_under,
  }
}

fn Wake.find_breaches(
  self,
  body: [Point],
  surface: F64,
  has_snout_crossed: Bool,
  seconds: F64,
) -> List<Breach> {
  joints = joints_at(surface, body)

  // Each breach of the last frame has become the one that's now nearest to it, or else has closed.
  carried_on = @places.filter_map(x => {
    near = joints.filter(index => (body[index].x - x).abs() < longest_drift)
    near.min_by(index => (body[index].x - x).abs())
  })

  joints.map(index => {
    // The breach that the snout has just made is fresh, though an older one may have closed beside
    // it. It has the snout's speed, since on a slow screen the joint that's there now may have been
    // going the other way a frame ago.
    is_leading = index < leading_joints
    is_snouts = has_snout_crossed and is_leading and index == joints[0]
    is_fresh = is_snouts or not carried_on.has(index)
    mover = if is_snouts { 0 } else { index }

    velocity = (body[mover] - @body[mover]) / seconds
    force =
      ramp((velocity * glancing).length() * @idling.vigor(), sprayless_speed, full_spray_speed)
    Breach {
      joint: index,
      x: body[index].x,
      velocity,
      force,
      is_fresh,
      is_heads: is_fresh and is_leading,
    }
  })
}

// The joints that are on the other side of the surface from the one before.
fn joints_at(surface: F64, body: [Point]) -> List<Int> {
  claim every index in result {
    1 <= index < body.size and (body[index].y > surface) != (body[index - 1].y > surface)
  }

  var found = List<Int>()
  for index in 1..body.size {
    if (body[index].y > surface) != (body[index - 1].y > surface) { found.push(index) }
  }

  found
}

// These check `joints_at`, so they mustn't call it.

pub spec fn is_breach_of(world: World, breach: Breach) -> Bool {
  goes_through(world, breach.joint)
    and identical(breach.x, world.dragon.joints[breach.joint].position.x)
}

pub spec fn goes_through(world: World, joint: Int) -> Bool {
  1 <= joint < world.dragon.joints.size and is_under(world, joint) != is_under(world, joint - 1)
}

pub spec fn is_under(world: World, joint: Int) -> Bool {
  0 <= joint < world.dragon.joints.size and world.dragon.joints[joint].position.y > world.surface()
}
