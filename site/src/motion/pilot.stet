// The pilot shows how it's done. All that it can do is move the pearl and work the knot, as a
// person would.
import math { tau }
import ../rules/plane { Point, at_most, direction, distance, point, turn_between }
import ../rules/terraces { Terrace }
import ./easing { approach }
import ./sky { cloud_count }
import ./weather
import ./world { World }

const orbit = 150.0
const cruising_speed = 560.0
const carrying_speed = 380.0
const leaving_speed = 760.0

// After this many seconds, it wrings a load wherever that has got to.
const longest_carry = 6.0

// It flies to a cloud, circles that, and carries it to a terrace. In every other round it adds a
// second coil there. Then it pulls away, and dawdles while the rain falls. Last, it flies wide
// until the spent loop has slipped off its tail, or that would be tied up with the next cloud.
type Stage =
  | approaching
  | circling(angle: F64)
  | carrying(seconds: F64)
  | doubling(angle: F64)
  | pulling(seconds: F64)
  | leaving(seconds: F64)

pub type Pilot {
  // How many clouds it has finished with.
  round: Int = 0,
  // The number of the cloud that it's after. This one is near where the dragon starts.
  target: Int = 3,
  stage: Stage = :approaching,
  heading: F64 = 0.0,
  speed: F64 = 0.0,
}

pub fn Pilot.new() -> Pilot { Pilot {} }

// Whether it would tie or untie the knot now. Ask this before each `fly`.
pub fn Pilot.reaches_for_knot(self, world: World) -> Bool {
  match @stage {
    :circling(angle) => {
      cloud = world.sky.home(@target, world.time)

      // A loop that ends near the tail would slip off it as soon as it was pulled.
      is_caught = world.grips.any(grip => grip.noose.winds_around(cloud) and grip.noose.last < 100)
      is_caught and angle > 0.8 * tau and not world.is_tied()
    }
    :carrying(time) => {
      is_aimed = astray(world).abs() < 15.0
      world.is_tied() and ((time > 1.2 and is_aimed) or time > longest_carry)
    }
    else => false
  }
}

// Returns where the pearl should be after `seconds`.
pub fn Pilot.fly(edit self, world: World, seconds: F64) -> Point {
  // This follows the knot, and not its own wishes, since a person can press C too.
  if world.is_tied() and @stage is not :carrying(_) { @stage = :carrying(0) }
  if not world.is_tied() and @stage is :carrying(_) {
    @stage = if @round % 2 == 0 { :pulling(0) } else { :doubling(0) }
  }

  home = world.sky.home(@target, world.time)
  cloud = if @stage is :approaching | :circling(_) { home } else { held_cloud(world) else home }
  exit = farthest_cloud(cloud, world)
  (course, speed) = match @stage {
    :carrying(time) => return @carry(world, time, seconds)
    :pulling(time) => (exit - world.pearl, if time < 1.0 { cruising_speed } else { 70.0 })
    :leaving(_) => (around_the_sky(world, direction(@heading)), leaving_speed)
    else => (around(cloud, world.pearl, @spin()), cruising_speed)
  }

  widest = seconds * @speed / 75.0
  @heading += turn_between(direction(@heading), course).clamp(-widest, widest)
  approach(edit @speed, speed, seconds, 0.25)
  pearl = world.pearl + direction(@heading) * (@speed * seconds)

  swept = turn_between(world.pearl - cloud, pearl - cloud) * @spin()
  is_aimed = turn_between(direction(@heading), exit - pearl).abs() < 0.6
  match @stage {
    :approaching => if distance(pearl, cloud) < orbit * 1.25 { @stage = :circling(0) }
    :circling(angle) if angle < 2.0 * tau => @stage = :circling(angle + swept)
    :doubling(angle) if angle < 0.9 * tau or not is_aimed => @stage = :doubling(angle + swept)
    :pulling(time) if time < 3.0 => @stage = :pulling(time + seconds)
    :pulling(_) => @stage = :leaving(0)
    :leaving(time) if time < 4.0 and not world.grips.is_empty() => @stage = :leaving(time + seconds)
    :leaving(_) => {
      @round += 1
      @target = fullest_cloud(world)
      @stage = :approaching
    }
    else => @stage = :pulling(0)
  }

  pearl
}

// It leads the pearl over the terrace, and high enough for the cloud to hang clear of the river.
fn Pilot.carry(edit self, world: World, time: F64, seconds: F64) -> Point {
  @stage = :carrying(time + seconds)
  height = max(70.0, min(world.pearl.y, world.surface() - 650.0))
  load = world.load() else panic("it carries only while it's tied")
  goal = point(load.cloud.x - astray(world), height)
  velocity = at_most((goal - world.pearl) * 3.0, carrying_speed)
  (@heading, @speed) = (-tau / 4.0, 0.0)
  world.pearl + velocity * seconds
}

fn driest_terrace(world: World) -> Terrace {
  world.bank.terraces.min_by(terrace => terrace.drops) else panic("there are no terraces")
}

// The middle of the loop that holds the most.
fn held_cloud(world: World) -> Point? {
  drops = world.grips.map(grip => grip.caught.sum(index => world.water.puffs[index].drops))
  world.grips[try drops.find(try drops.max())].noose.center()
}

// How far the rain would land from the middle of the terrace that it's meant for.
fn astray(world: World) -> F64 {
  cloud = held_cloud(world) else return 0
  weather.landing_from(cloud, world.surface()) - world.sky.x_of(driest_terrace(world))
}

// Heading for this leaves room for a long pull.
fn farthest_cloud(spot: Point, world: World) -> Point {
  homes = List.filled_by(cloud_count, cloud => world.sky.home(cloud, world.time))
  homes.max_by(home => distance(home, spot)) else panic("there are no clouds")
}

// This passes over a cloud that's too near to be circled from outside.
fn fullest_cloud(world: World) -> Int {
  var fullest = 0, most = -1
  for cloud in 0..cloud_count {
    home = world.sky.home(cloud, world.time)
    nearby = world.water.puffs.filter(puff => distance(puff.form.position, home) < orbit)
    drops = nearby.sum(puff => puff.drops)
    if drops > most and distance(home, world.pearl) > orbit * 1.8 {
      fullest = cloud
      most = drops
    }
  }

  fullest
}

// This is 1 for clockwise, and -1 for counterclockwise.
fn Pilot.spin(self) -> F64 {
  if @round % 2 == 0 { -1 } else { 1 }
}

// The way to fly on an oval near the edges of the sky, in whichever direction is the lesser turn.
fn around_the_sky(world: World, heading: Point) -> Point {
  scale = world.sky.at(0.4, 0.33) / orbit
  spot = (world.pearl - world.sky.at(0.5, 0.42)) / scale
  around(plane.origin, spot, 1.0.copysign(spot.cross(heading / scale))) * scale
}

// The way to fly from `spot`, to join a circle around `center` and stay on it.
fn around(center: Point, spot: Point, spin: F64) -> Point {
  outward = (spot - center).normalize_or_zero()
  wide = (distance(spot, center) - orbit) / 70.0
  point(-outward.y, outward.x) * spin - outward * min(wide, 2.5)
}
