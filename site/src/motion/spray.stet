// The water that the dragon throws about. It only watches the world, and holds none of its drops.
import random { Rng }
import ../rules/plane { Point, point }
import ../rules/water { Raindrop }
import ./dragon { joint_count }
import ./easing { mix, ramp }
import ./scenery { Happening, Ripple }
import ./sky { Sky }
import ./wake { Breach, Wake }
import ./weather
import ./world { World, longest_step }

// A speck is a droplet or a ripple, and a downpour has about this many. Only the head's splashes
// may bring them up to it. Drips stop short of that, and the body's spray leaves some for drips.
const most_specks = 320
const drip_specks = 260
const body_specks = 180

// The head's earlier splashes may have used up what was kept for it. So at each plunge the oldest
// specks give way, until there's room for this many, which is a full burst and its ripples.
const plunge_specks = 75

// At full force, a fresh breach throws up the first at once, and then the second in each second.
const burst_droplets = 70.0
const stream_droplets = 200.0

// Spray begins no further than this to the side of a joint, which is about the body's radius.
const spread = 16.0

// A stretch that has just come out sheds this many drips a second from each joint, and the head and
// its mane far more. They dwindle until it's dry.
const body_drips = 1.4
const head_drips = 7.0
const head_joints = 6
const seconds_to_dry = 2.5

pub data Droplet { drop: Raindrop, radius: F64 }

pub type Spray {
  pub readonly droplets: List<Droplet> = [],
  pub readonly ripples: List<Ripple> = [],
  // The world's time when each joint was last under water.
  soaked: List<F64?> = List.filled(joint_count, none),
  sky: Sky,
  wake: Wake,
  rng: Rng,
}
  // However long the dragon thrashes, there's no more to draw than this.
  claim @droplets.size + @ripples.size <= 320

pub fn Spray.new(world: World) -> Spray {
  claim result.droplets.is_empty() and result.soaked.all(time => time is none)

  Spray { sky: world.sky, wake: Wake(world), rng: random.new(2) }
}

// Each droplet and ripple keeps its place in the picture.
pub fn Spray.resize(edit self, world: World) {
  claim @droplets.size == old @droplets.size and identical(@soaked, old @soaked)

  if world.sky == @sky { return }
  stretch = point(world.sky.width / @sky.width, world.sky.height / @sky.height)
  for edit droplet in @droplets { droplet.drop.position *= stretch }
  for edit ripple in @ripples { ripple.x *= stretch.x }
  @sky = world.sky
  @wake.restart(world)
}

// Call this once each time that the world has advanced.
pub fn Spray.follow(edit self, world: World, seconds: F64) -> List<Happening> {
  // Any droplets beyond the old number are spray or drips.
  claim every droplet in @droplets[min(old @droplets.size, @droplets.size)..] {
    spot = droplet.drop.position
    is_at_waterline(spot, world) or is_on_wet_joint(spot, world, old @soaked)
  }

  if seconds == 0.0 { return [] }
  @ripples.retain(ripple => world.time - ripple.start < ripple.life())
  fall(edit @droplets, edit @ripples, edit @rng, world, seconds)
  sighting = @wake.follow(world, seconds)
  if sighting.has_plunged { @make_room_for_plunge() }
  news = @splash(sighting.breaches, world, seconds)
  @drip(world, seconds)
  news
}

fn Spray.splash(edit self, breaches: [Breach], world: World, seconds: F64) -> List<Happening> {
  proved require every breach in breaches { wake.is_breach_of(world, breach) }
  proved require if @wake.idling.is_idle() { breaches.is_empty() }

  // Spray begins only where the body meets the river, and never while the dragon is idle.
  claim @only_adds_to(old self) and identical(@soaked, old @soaked)
  claim every droplet in @droplets[old @droplets.size..] {
    is_at_waterline(droplet.drop.position, world)
  }

  claim if @wake.idling.is_idle() { @droplets.size == old @droplets.size }

  var news = List<Happening>()
  for breach in breaches {
    @ruffle(breach, world.time, seconds)
    @throw(breach, world.surface(), seconds)
    if breach.is_fresh and breach.force > 0.0 { news.push(:splash(breach.force * heft(breach))) }
  }

  news
}

spec fn Spray.only_adds_to(self, earlier: Spray) -> Bool {
  @droplets.size >= earlier.droplets.size
    and identical(@droplets[..earlier.droplets.size], earlier.droplets[..])
}

// It's on the surface, and beside a joint that's across the surface from its neighbor.
spec fn is_at_waterline(spot: Point, world: World) -> Bool {
  identical(spot.y, world.surface()) and any index, joint in world.dragon.joints {
    wake.goes_through(world, index) and is_beside(spot.x, joint.position.x)
  }
}

// Rounding has no bound unless the numbers do. An ordinary sky is 1,440 wide.
spec fn is_beside(x: F64, middle: F64) -> Bool {
  if middle.abs() <= 1_000_000.0 { (x - middle).abs() <= 16.001 }
}

// Each droplet that lands becomes a small ripple.
fn fall(
  edit droplets: List<Droplet>,
  edit ripples: List<Ripple>,
  edit rng: Rng,
  world: World,
  seconds: F64,
) {
  claim droplets.size <= old droplets.size
  claim droplets.size + ripples.size == old droplets.size + old ripples.size

  steps = (seconds / longest_step).ceil().to_int_clamped()
  var flying = List<Droplet>()
  for droplet in droplets {
    var moved = droplet
    for _ in 0..steps { weather.blow(edit moved.drop, seconds / F64(steps)) }
    if moved.drop.position.y < world.surface() {
      flying.push(moved)
    } else {
      nearness = 0.6 * rng.float().pow(2)
      ripples.push(Ripple { x: moved.drop.position.x, nearness, start: world.time, size: 0.5 })
    }
  }

  droplets = flying
}

fn Spray.specks(self) -> Int { @droplets.size + @ripples.size }

// The oldest ripples go first, and then the oldest droplets.
fn Spray.make_room_for_plunge(edit self) {
  surplus = max(0, @specks() + plunge_specks - most_specks)
  faded = min(surplus, @ripples.size)
  @ripples.remove_range(0, faded)
  @droplets.remove_range(0, surplus - faded)
}

// A whole number of new specks that's near `wanted`. They thin out as the specks near `limit`.
fn Spray.ration(edit self, wanted: F64, limit: Int) -> Int {
  room = max(0, limit - @specks())
  (wanted * ramp(F64(room), 0, burst_droplets) + @rng.float()).floor().to_int_clamped(0, room)
}

fn limit_for(breach: Breach) -> Int {
  if breach.is_heads { most_specks } else { body_specks }
}

// How much water a stretch moves, from 0 to 1, since the body thins toward the tail.
fn heft(breach: Breach) -> F64 { mix(1, 0.3, F64(breach.joint) / F64(joint_count)) }

fn Spray.ruffle(edit self, breach: Breach, time: F64, seconds: F64) {
  wanted = if breach.is_fresh {
    3.0
  } else {
    ramp(breach.velocity.length(), 0, 150) * 4.0 * seconds
  }

  for _ in 0..@ration(wanted * heft(breach), limit_for(breach)) {
    size = mix(1.2, 2.4, @rng.float()) + breach.force * 0.6
    @ripples.push(Ripple { x: breach.x, nearness: 0.25 * @rng.float(), start: time, size })
  }
}

fn Spray.throw(edit self, breach: Breach, surface: F64, seconds: F64) {
  claim @only_adds_to(old self) and identical(@soaked, old @soaked) and identical(@wake, old @wake)
  claim every droplet in @droplets[old @droplets.size..] {
    identical(droplet.drop.position.y, surface) and is_beside(droplet.drop.position.x, breach.x)
  }

  wanted = if breach.is_fresh { burst_droplets } else { stream_droplets * seconds }
  for _ in 0..@ration(wanted * breach.force * heft(breach), limit_for(breach)) {
    // It fans out as a crown, which leans the way that the body goes.
    side = mix(-1, 1, @rng.float())
    x = breach.x + side * spread
    prove is_beside(x, breach.x)
    speed = mix(150, 1000, breach.force) * mix(0.35, 1, @rng.float())
    lean = plane.at_most(breach.velocity, 1800).x * 0.15
    velocity = point(0, -speed).rotate(plane.direction(side * 0.55)) + point(lean, 0)
    @droplets.push(Droplet {
      drop: Raindrop { position: point(x, surface), velocity },
      radius: mix(1.6, 3.8, @rng.float()),
    })
  }
}

fn Spray.drip(edit self, world: World, seconds: F64) {
  // A joint is noted as soaked only while it's under water.
  claim @soaked.size == old @soaked.size
  claim every index, time in @soaked {
    identical(time, old @soaked[index])
      or (identical(time, some(world.time)) and wake.is_under(world, index))
  }

  // Each drip begins on a joint that was soaked less than three seconds ago.
  claim @only_adds_to(old self)
  claim every droplet in @droplets[old @droplets.size..] {
    is_on_wet_joint(droplet.drop.position, world, old @soaked)
  }

  for index, joint in world.dragon.joints {
    if joint.position.y > world.surface() {
      @soaked[index] = world.time
      continue
    }

    // What comes out while the dragon is idle doesn't drip until it flies on.
    since = world.time - (@soaked[index] else continue)
    if not (@wake.idling.seconds_idle() <= since < seconds_to_dry) { continue }
    rate = if index <= head_joints { head_drips } else { body_drips }
    for _ in 0..@ration(rate * ramp(since, seconds_to_dry, 0) * seconds, drip_specks) {
      // It's flung off to one side, and is left behind as the dragon flies on.
      velocity = point(mix(-170, 170, @rng.float()), mix(0, 60, @rng.float()))
      @droplets.push(Droplet {
        drop: Raindrop { position: joint.position, velocity },
        radius: mix(1.8, 3, @rng.float()),
      })
    }
  }
}

spec fn is_on_wet_joint(spot: Point, world: World, soaked: [F64?]) -> Bool {
  any index, joint in world.dragon.joints {
    identical(spot, joint.position)
      and soaked.get(index) is some(some(time))
      and world.time - time < 3.0
  }
}
