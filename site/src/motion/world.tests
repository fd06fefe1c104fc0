import math { tau }
import ../rules/plane { distance }
import ../rules/shapes
import ./advice { Advice }
import ./scenery { Scenery }

const frame = 1.0 / 60.0
const hand_speed = 700.0

// This is the cloud at the top of the sky, in the middle.
const target = 2

fn new_world() -> World { World(Sky.for_window(1440, 900), 1) }

fn World.rest(edit self, seconds: Int) {
  for _ in 0..seconds * 50 { @advance(0.02, @pearl) }
}

fn World.lead_to(edit self, goal: Point, speed: F64 = hand_speed) {
  while distance(@pearl, goal) > 12.0 {
    @advance(frame, @pearl + (goal - @pearl).normalize_or_zero() * (speed * frame))
  }
}

// Comes in over the target from the left, and circles it clockwise.
fn World.circle_target(edit self, turns: F64, radius: F64 = 170.0, speed: F64 = hand_speed) {
  center = @sky.home(target, @time)
  @lead_to(center + point(-420, 200))
  @lead_to(center + point(-300, -radius + 40.0))
  @lead_to(center + point(0, -radius))
  var angle = 0.0
  while angle < turns * tau {
    angle += speed * frame / radius
    @advance(frame, center + direction(angle - tau / 4.0) * radius)
  }
}

fn World.pull_away(edit self) { @lead_to(point(1400, 150)) }

// The mean distance of the target's puffs from their middle.
fn World.spread(self) -> F64 {
  spots = @water.puffs[target * 14..target * 14 + 14].map(puff => puff.form.position)
  math.sum(spots.map(spot => distance(spot, plane.middle(spots)))) / 14.0
}

test "most of a circle catches nothing" {
  var world = new_world()
  world.circle_target(0.75)
  expect world.grips.is_empty()
}

test "a loop gathers its cloud as it tightens, and darkens no other" {
  var world = new_world()
  world.circle_target(1)
  loose = world.spread()
  world.pull_away()
  expect world.grips.map(grip => Int(grip.coils)) == [1]
  expect world.spread() < loose * 0.6
  for puff in world.water.puffs.filter(puff => puff.form.haze == 0.0) {
    expect (puff.form.gloom > 0.5) == (puff.form.home == target)
  }
}

// Whether a puff, as it's drawn, reaches out past the loop that holds it.
fn bulges_from(noose: Loop, form: Form) -> Bool {
  not noose.winds_around(form.position + form.bulge + form.bulge.normalize_or_zero() * form.radius)
}

test "a squeezed cloud bulges out under the coils, and a loosely held one doesn't" {
  var world = new_world()
  world.circle_target(1, radius: 200)
  for index in world.grips[0].caught {
    form = world.water.puffs[index].form
    expect form.pressure < 0.05 and form.bulge.length() < 1.0
  }

  world.pull_away()
  grip = world.grips[0]
  forms = grip.caught.map(index => world.water.puffs[index].form)
  expect forms.all(
    form => form.pressure > 0.4 and form.bulge.dot(form.position - grip.noose.center()) > 0.0
  )
  expect forms.count(form => form.bulge.length() > 15.0 and bulges_from(grip.noose, form)) >= 7
}

test "a wrung cloud shrinks, keeps its wisps apart while it's held, and pales when it's let go" {
  var world = new_world()
  world.circle_target(2)
  world.pull_away()
  world.rest(2)
  held = world.grips[0].caught.map(index => world.water.puffs[index])
  expect held.size == 14
  expect held.all(puff => puff.drops < 6 and puff.form.radius < 22.0 and puff.form.gloom > 0.5)

  world.lead_to(point(1400, 700))
  world.lead_to(point(0, 700))
  world.rest(6)
  expect world.grips.is_empty() and world.water.puffs.all(puff => puff.form.gloom < 0.1)
}

test "rain lands on the river's surface" {
  var world = new_world(), landed = 0
  world.circle_target(2)
  for _ in 0..150 {
    world.advance(0.02, world.pearl)
    expect world.splashes.all(drop => drop.position.y.is_near(world.surface() + 5.0, 6))
    landed += world.splashes.size
  }

  expect landed > 30
}

test "mist climbs from the river for several seconds, and then thickens into cloud" {
  var world = new_world()
  world.rest(1)
  mist = 5 * first_puffs.size
  for _ in 0..6 {
    before = world.water.puffs[mist].form
    world.rest(1)
    expect before.haze == 1.0
    expect 10.0 < before.position.y - world.water.puffs[mist].form.position.y < 45.0
  }

  world.rest(10)
  form = world.water.puffs[mist].form
  expect form.haze == 0.0 and distance(form.position, world.sky.home(form.home, world.time)) < 150.0
}

test "a loose loop makes no rain" {
  var world = new_world()
  world.circle_target(1, radius: 200)
  expect world.grips.size == 1
  expect world.wrung == 0 and world.water.rain.is_empty()
}

test "a loop that nobody pulls stays as it was left, and stops raining" {
  var world = new_world()
  world.circle_target(1, radius: 200, speed: 350)
  world.rest(3)
  (room, wrung) = (world.grips[0].noose.room, world.wrung)

  // This ends before fresh mist rises into the loop.
  world.rest(7)
  expect F64(world.grips[0].noose.room).is_near(F64(room), 5)
  expect world.wrung <= wrung + 5
}

test "a dragon that's waiting to be led ties no knots" {
  set_time_limit(60s)
  var world = new_world()
  for _ in 0..45 {
    world.rest(1)
    expect world.loops.is_empty()
  }
}

// Makes up to three swirls among the clouds, and waits for the pull to die away.
fn left_after_scribble(seed: Int) -> World {
  var world = new_world(), rng = random.new(seed), angle = 0.0
  for _ in 0..seed % 4 {
    center = world.sky.home(rng.below(cloud_count), 0) + point(rng.normal(), rng.normal()) * 40.0
    radius = 40.0 + rng.float() * 180.0
    for _ in 0..70 {
      angle += 0.12
      world.advance(0.02, center + direction(angle) * radius)
    }
  }

  world.rest(3)
  world
}

// How far the body gets from the line that it lies along now, while the pearl is held still. It may
// slide along that line as its ripples take up length, which takes the tail's tip past the end.
fn World.wandering(edit self, seconds: Int, frame_rate: Int) -> F64 {
  line = @dragon.body()
  var farthest = 0.0
  for _ in 0..seconds * 2 {
    for _ in 0..frame_rate / 2 { @advance(1.0 / F64(frame_rate), @pearl) }
    for joint in @dragon.body()[..140] {
      gap = line.map(spot => distance(spot, joint)).min() else panic("there's no body")
      farthest = max(farthest, gap)
    }
  }

  farthest
}

test "however the dragon is left, it ripples there and strays by less than its own width" {
  set_time_limit(2m)
  seed = each(0..24)
  var world = left_after_scribble(seed)
  expect 8.0 < world.wandering(15, [24, 60, 144][seed % 3]) < 33.0
}

test "a hovering dragon stays in its new place when the window changes shape" {
  var world = left_after_scribble(0)
  world.resize(Sky { width: 1296, height: 1000 })
  expect world.wandering(3, 60) < 33.0
}

test "flying straight through every cloud makes no rain" {
  var world = new_world()
  for cloud in [3, 4, 2, 0, 1] { world.lead_to(world.sky.home(cloud, world.time)) }
  expect world.wrung == 0
}

fn wrung_by(turns: F64) -> Int {
  var world = new_world()
  world.circle_target(turns)
  world.pull_away()
  world.rest(2)
  world.wrung
}

test "pulling a loop tight makes rain, and a double coil makes more" {
  single = wrung_by(1)
  expect single > 80
  expect wrung_by(2) > single + 40
}

// `spin` is 1 for clockwise, and -1 for counterclockwise.
data Gesture { sky: Sky, cloud: Int, spin: F64, radius: F64, speed: F64 }

// Circles the cloud, and pulls away across the middle of the sky.
fn Gesture.make(self, turns: Int) -> World {
  var world = World(@sky, 1)
  center = @sky.home(@cloud, 1)
  away = (@sky.at(0.5, 0.45) - center).normalize_or_zero()
  start = plane.angle_of(away) - @spin * tau / 4.0
  entry = center + direction(start) * @radius
  world.lead_to(@sky.nearest_to(entry - away * 200.0), speed: @speed)
  world.lead_to(@sky.nearest_to(entry), speed: @speed)

  var angle = 0.0
  while angle < F64(turns) * tau {
    angle += @speed * frame / @radius
    world.advance(frame, center + direction(start + @spin * angle) * @radius)
  }

  world.lead_to(@sky.nearest_to(world.pearl + away * 650.0), speed: @speed)
  world
}

// One coil stops at a radius of 62, where it has room for this many drops.
const tightest_single_coil = 93

test "a second coil that closes across the tail end tightens the catch" {
  gesture = Gesture { sky: Sky.for_window(1440, 900), cloud: 2, spin: 1, radius: 155, speed: 350 }
  grip = gesture.make(2).grips[0]
  expect grip.coils == 2 and grip.noose.room < tightest_single_coil
}

test "circling twice draws tighter and gets more rain, for each cloud, direction, size and speed" {
  set_time_limit(5m)
  gesture = Gesture {
    sky: each(Sky.for_window(1440, 900), Sky.for_window(390, 800)),
    cloud: each(0..cloud_count),
    spin: each(1.0, -1.0),
    radius: each(110.0, 155.0, 200.0),
    speed: each(350.0, 700.0, 1200.0),
  }

  var once = gesture.make(1), twice = gesture.make(2)
  if twice.grips.first() is some(grip) and grip.coils > 1 {
    expect grip.noose.room < tightest_single_coil
  }

  once.rest(2)
  twice.rest(2)
  expect twice.wrung > once.wrung
}

test "each squeeze of a double coil wrings out what two coils should" {
  var world = new_world(), squeezes = 0
  world.circle_target(2.3)
  for _ in 0..12 {
    before = world.wrung
    world.advance(0.02, world.pearl)
    wrung = world.wrung - before
    if wrung == 0 { continue }
    noose = world.grips[0].noose
    excess = world.water.vapor_in(noose) + wrung - noose.room
    expect wrung == 2 + 2 * (excess / 24)
    squeezes += 1
  }

  expect squeezes == 3
}

test "rain raises the river, and mist slowly mends the cloud that was wrung" {
  set_time_limit(60s)
  var world = new_world()
  world.circle_target(2)
  world.pull_away()
  world.lead_to(point(1400, 700))
  world.lead_to(point(0, 700))
  expect world.water.river > 720

  world.rest(5)
  expect world.water.river > 650
  world.rest(50)
  expect weather.low_water <= world.water.river < weather.low_water + 18

  home = world.sky.home(target, world.time)
  nearby = world.water.puffs.filter(puff => distance(puff.form.position, home) < 160.0)
  expect nearby.sum(puff => puff.drops) > 200
}

test "in any scribble, rain begins only inside a loop that's too small" (seed: u8) {
  set_time_limit(120s)
  var world = new_world(), rng = random.new(seed), angle = 0.0
  for _ in 0..4 {
    center = world.sky.home(target, 0) + point(rng.normal(), rng.normal()) * 40.0
    radius = 70.0 + rng.float() * 90.0
    for _ in 0..30 {
      angle += 0.16
      wrung = world.wrung
      world.advance(0.02, center + direction(angle) * radius)

      // The rain is the last thing in a step, so the vapor that was inside is what's left and that.
      fresh = world.water.rain.filter(drop => drop.velocity == plane.origin)
      expect fresh.size == world.wrung - wrung
      for drop in fresh {
        expect world.loops.any(noose => {
          lost = fresh.count(other => noose.winds_around(other.position))
          noose.winds_around(drop.position) and world.water.vapor_in(noose) + lost > noose.room
        })
      }
    }
  }
}

test "turning a phone on its side keeps the clouds and the dragon in view" {
  var world = World(Sky.for_window(390, 800), 1)
  world.resize(Sky.for_window(800, 390))
  for spot in world.water.puffs.map(puff => puff.form.position) + [world.dragon.snout()] {
    expect 0.0 < spot.x < world.sky.width and 0.0 < spot.y < world.surface()
  }
}

fn World.middle_of(self, cloud: Int) -> Point {
  own = @water.puffs.filter(puff => puff.form.home == cloud and puff.form.haze == 0.0)
  plane.middle(own.map(puff => puff.form.position))
}

test "turning a phone doesn't send the clouds through each other" {
  (width, height) = each((390, 800), (800, 390))
  var world = World(Sky.for_window(width, height), 1)
  world.resize(Sky.for_window(height, width))
  for _ in 0..12 {
    world.rest(1)
    for one in 0..cloud_count {
      for other in 0..one {
        expect distance(world.middle_of(one), world.middle_of(other)) > 150.0
      }
    }
  }
}

test "a loop, its cloud and its rain all keep their places in a window of a new shape" {
  var world = new_world()
  world.circle_target(1)
  world.pull_away()
  before = copy world
  world.resize(Sky { width: 1584, height: 810 })

  stretch = point(1.1, 0.9)
  expect world.pearl == before.pearl * stretch
  expect world.water.spots() == before.water.spots().map(spot => spot * stretch)
  expect world.water.rain.size > 30
  for i, drop in world.water.rain {
    expect drop.position == before.water.rain[i].position * stretch
  }

  [grip] = world.grips else panic("expected one grip")
  expect grip.caught == before.grips[0].caught
  expect distance(grip.noose.center(), before.grips[0].noose.center() * stretch) < 8.0
}

test "whirling on and on lays the coils side by side, and doesn't roll the dragon into a ball" {
  var world = new_world()
  world.circle_target(8, radius: 130, speed: 1200)
  expect world.wrung > 150
  body = world.dragon.body()
  expect body.count(joint => distance(joint, plane.middle(body)) < 75.0) < body.size / 2
}

fn World.counts(self) -> List<Int> { @bank.terraces.map(terrace => terrace.drops) }

// Makes this many raindrops at the foot of a terrace, out of a puff that keeps its last drop.
fn World.sprinkle(edit self, terrace: Int, drops: Size) {
  position = point(@sky.x_of(@bank.terraces[terrace]), @surface() + 60.0)
  @water.evaporate(drops + 1, Form { position })
  @water.wring(Loop(0, 0, shapes.circle(position, 5)), 1000)
  expect @water.rain.size == drops
  @water.reshape_puff(@water.puffs.size - 1, Form { position: @sky.home(0, 0) })
}

fn watered(counts: [Size]) -> World {
  var world = new_world()
  for terrace, drops in counts {
    world.sprinkle(terrace, drops)
    world.advance(0.02, world.pearl)
  }

  world
}

test "12 drops ripen a terrace that had 295, and the river gains them all" {
  var world = watered([40, 295, 7])
  world.sprinkle(1, 12)
  river = world.water.river
  world.advance(0.02, world.pearl)
  expect world.counts() == [40, 300, 7] and world.water.river == river + 12
}

test "a harvest sends up lanterns once, and five seconds later there are new terraces" {
  var world = watered([300, 300, 299]), scenery = Scenery()
  _ = scenery.follow(world, 0.02)
  expect world.bank.harvests == 0 and scenery.lanterns.is_empty()
  for drops in [1, 30] {
    world.sprinkle(2, drops)
    world.advance(0.02, world.pearl)
    _ = scenery.follow(world, 0.02)
    expect world.bank.harvests == 1 and scenery.lanterns.size == 24
  }

  world.advance(4.95, world.pearl)
  expect world.counts() == [300, 300, 300] and Advice.of(world) == :harvest
  world.advance(0.05, world.pearl)
  expect world.counts() == [0, 0, 0] and world.bank.harvests == 1
  expect world.bank.terraces.map(terrace => terrace.middle) == [18, 40, 64]

  // The last lantern leaves after two and a half seconds, and rises for nine.
  world.rest(7)
  _ = scenery.follow(world, 0.02)
  expect scenery.lanterns.is_empty()
}

test "the knot comes undone when no cloud is left in it" {
  var world = new_world()
  world.circle_target(1.2)
  world.toggle_knot()
  world.advance(0.02, world.pearl)
  expect world.is_tied()

  // Wringing always leaves a drop, so this drains the puffs by hand into the first cloud.
  for index in copy world.grips[0].caught {
    while world.water.puffs[index].drops > 0 { world.water.seep(index, 0) }
  }

  world.advance(0.1, world.pearl)
  expect not world.is_tied()
}

// Puts the surface where it would be with this many drops in the river.
pub fn flood(edit world: World, drops: F64) { world.level = drops }
