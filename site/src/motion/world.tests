import math { tau }
import ../rules/plane { distance }
import ../rules/shapes
import ./advice { Advice }
import ./player { Player, counts_in }
import ./scenery { Scenery }

const hand_speed = 700.0

// This is the cloud at the top of the sky, in the middle.
const target = 2

// In this window, a pixel is one of the sky's units.
fn at_full_size(frame_rate: Int = 60) -> Player {
  Player.in_window(1440, 900, frame_rate: frame_rate)
}

// Comes in over the target from the left, and circles it clockwise.
fn around_target(laps: F64, radius: F64 = 170.0, speed: F64 = hand_speed) -> Player {
  var player = at_full_size()
  center = player.home_of(target, 0)
  for offset in [point(-420, 200), point(-300, 40.0 - radius), point(0, -radius)] {
    player.head_for(center + offset, hand_speed)
  }

  player.circle(center, radius, laps, laps * tau * radius / speed, from: -0.25)
  player
}

// Heading here from the target pulls its loop tight.
const far_right = point(1400, 150)

// The mean distance of the target's puffs from their middle.
fn World.spread(self) -> F64 {
  spots = @water.puffs[target * 14..target * 14 + 14].map(puff => puff.form.position)
  math.sum(spots.map(spot => distance(spot, plane.middle(spots)))) / 14.0
}

test "most of a circle catches nothing" {
  var player = around_target(0.75)
  expect player.world.grips.is_empty()
}

test "a loop gathers its cloud as it tightens, and darkens no other" {
  var player = around_target(1)
  loose = player.world.spread()
  player.head_for(far_right, hand_speed)
  expect player.world.grips.map(grip => Int(grip.coils)) == [1]
  expect player.world.spread() < loose * 0.6
  for puff in player.world.water.puffs.filter(puff => puff.form.haze == 0.0) {
    expect (puff.form.gloom > 0.5) == (puff.form.home == target)
  }
}

// Whether a puff, as it's drawn, reaches out past the loop that holds it.
fn bulges_from(noose: Loop, form: Form) -> Bool {
  not noose.winds_around(form.position + form.bulge + form.bulge.normalize_or_zero() * form.radius)
}

test "a squeezed cloud bulges out under the coils, and a loosely held one doesn't" {
  var player = around_target(1, radius: 200)
  for index in player.world.grips[0].caught {
    form = player.world.water.puffs[index].form
    expect form.pressure < 0.05 and form.bulge.length() < 1.0
  }

  player.head_for(far_right, hand_speed)
  grip = player.world.grips[0]
  forms = grip.caught.map(index => player.world.water.puffs[index].form)
  expect forms.all(
    form => form.pressure > 0.4 and form.bulge.dot(form.position - grip.noose.center()) > 0.0
  )
  expect forms.count(form => form.bulge.length() > 15.0 and bulges_from(grip.noose, form)) >= 7
}

test "a wrung cloud shrinks, keeps its wisps apart while it's held, and pales when it's let go" {
  var player = around_target(2)
  player.head_for(far_right, hand_speed)
  player.wait(2)
  held = player.world.grips[0].caught.map(index => player.world.water.puffs[index])
  expect held.size == 14
  expect held.all(puff => puff.drops < 6 and puff.form.radius < 22.0 and puff.form.gloom > 0.5)

  player.head_for(point(1400, 700), hand_speed)
  player.head_for(point(0, 700), hand_speed)
  player.wait(6)
  expect player.world.grips.is_empty()
    and player.world.water.puffs.all(puff => puff.form.gloom < 0.1)
}

test "rain lands on the river's surface" {
  var player = around_target(2)
  before = player.landings.size
  player.frame_rate = 50
  player.wait(3, now => {
    expect now.world.landed.all(drop => drop.position.y.is_near(now.world.surface() + 5.0, 6))
  })

  expect player.landings.size - before > 30
}

test "mist climbs from the river for several seconds, and then thickens into cloud" {
  var player = at_full_size()
  player.wait(1)
  mist = 5 * first_puffs.size
  for _ in 0..6 {
    before = player.world.water.puffs[mist].form
    player.wait(1)
    expect before.haze == 1.0
    expect 10.0 < before.position.y - player.world.water.puffs[mist].form.position.y < 45.0
  }

  player.wait(10)
  form = player.world.water.puffs[mist].form
  expect form.haze == 0.0
    and distance(form.position, player.world.sky.home(form.home, player.world.time)) < 150.0
}

test "a loose loop makes no rain" {
  var player = around_target(1, radius: 200)
  expect player.world.grips.size == 1
  expect player.world.wrung == 0 and player.world.water.rain.is_empty()
}

test "a loop that nobody pulls stays as it was left, and stops raining" {
  var player = around_target(1, radius: 200, speed: 350)
  player.wait(3)
  (room, wrung) = (player.world.grips[0].noose.room, player.world.wrung)

  // This ends before fresh mist rises into the loop.
  player.wait(7)
  expect F64(player.world.grips[0].noose.room).is_near(F64(room), 5)
  expect player.world.wrung <= wrung + 5
}

test "a dragon that's waiting to be led makes no loops" {
  set_time_limit(60s)
  var player = at_full_size()
  for _ in 0..45 {
    player.wait(1)
    expect player.world.loops.is_empty()
  }
}

// Makes up to three swirls among the clouds, and waits for the pull to die away.
fn left_after_scribble(seed: Int) -> Player {
  var player = at_full_size(frame_rate: 50), rng = random.new(seed), angle = 0.0
  for _ in 0..seed % 4 {
    center = player.home_of(rng.below(cloud_count), 0) + point(rng.normal(), rng.normal()) * 40.0
    radius = 40.0 + rng.float() * 180.0
    for _ in 0..70 {
      angle += 0.12
      player.step_to(center + direction(angle) * radius)
    }
  }

  player.wait(3)
  player
}

// How far the body gets from the line that it lies along now, while the pearl is held still. It may
// slide along that line as its ripples take up length, which takes the tail's tip past the end.
fn wandering(edit player: Player, seconds: Int, frame_rate: Int) -> F64 {
  player.frame_rate = frame_rate
  line = player.world.dragon.body()
  var farthest = 0.0
  for _ in 0..seconds * 2 {
    player.wait(0.5)
    for joint in player.world.dragon.body()[..140] {
      gap = line.map(spot => distance(spot, joint)).min() else panic("there's no body")
      farthest = max(farthest, gap)
    }
  }

  farthest
}

test "however the dragon is left, it ripples there and strays by less than its own width" {
  set_time_limit(2m)
  seed = each(0..24)
  var player = left_after_scribble(seed)
  expect 8.0 < wandering(edit player, 15, [24, 60, 144][seed % 3]) < 33.0
}

test "a hovering dragon stays in its new place when the window changes shape" {
  var player = left_after_scribble(0)
  player.resize(1296, 1000)
  expect wandering(edit player, 3, 60) < 33.0
}

test "flying straight through every cloud makes no rain" {
  var player = at_full_size()
  for cloud in [3, 4, 2, 0, 1] {
    player.head_for(player.home_of(cloud, player.world.time), hand_speed)
  }

  expect player.world.wrung == 0
}

fn wrung_by(laps: F64) -> Int {
  var player = around_target(laps)
  player.head_for(far_right, hand_speed)
  player.wait(2)
  player.world.wrung
}

test "pulling a loop tight makes rain, and a double coil makes more" {
  single = wrung_by(1)
  expect single > 80
  expect wrung_by(2) > single + 40
}

// `spin` is 1 for clockwise, and -1 for counterclockwise. The radius and the speed are in the sky's
// units, so that they suit any window.
data Gesture { window: (Int, Int), cloud: Int, spin: F64, radius: F64, speed: F64 }

// Circles the cloud, and pulls away across the middle of the sky.
fn Gesture.make(self, laps: F64) -> Player {
  var player = Player.in_window(@window.0, @window.1)
  unit = 1.0 / player.scale()
  (center, radius, speed) = (player.home_of(@cloud, 1), @radius * unit, @speed * unit)
  away = (player.window * point(0.5, 0.45) - center).normalize_or_zero()
  start = plane.angle_of(away) / tau - @spin / 4.0
  entry = center + direction(start * tau) * radius
  player.head_for(player.nearest_to(entry - away * (200.0 * unit)), speed)
  player.head_for(player.nearest_to(entry), speed)
  player.circle(center, radius, @spin * laps, laps * tau * radius / speed, from: start)
  player.head_for(player.nearest_to(player.at + away * (650.0 * unit)), speed)
  player
}

// One coil stops at a radius of 62, where it has room for this many drops.
const tightest_single_coil = 93

test "a second coil that closes across the tail end tightens the catch" {
  gesture = Gesture { window: (1440, 900), cloud: 2, spin: 1, radius: 155, speed: 350 }
  grip = gesture.make(2).world.grips[0]
  expect grip.coils == 2 and grip.noose.room < tightest_single_coil
}

test "circling twice draws tighter and gets more rain, for each cloud, direction, size and speed" {
  set_time_limit(5m)
  gesture = Gesture {
    window: each((1440, 900), (390, 800)),
    cloud: each(0..cloud_count),
    spin: each(1.0, -1.0),
    radius: each(110.0, 155.0, 200.0),
    speed: each(350.0, 700.0, 1200.0),
  }

  var once = gesture.make(1), twice = gesture.make(2)
  if twice.world.grips.first() is some(grip) and grip.coils > 1 {
    expect grip.noose.room < tightest_single_coil
  }

  once.wait(2)
  twice.wait(2)
  expect twice.world.wrung > once.world.wrung
}

test "each squeeze of a double coil wrings out what two coils should" {
  var player = around_target(2.3), squeezes = 0
  player.frame_rate = 50
  for _ in 0..12 {
    before = player.world.wrung
    player.step_to(player.at)
    wrung = player.world.wrung - before
    if wrung == 0 { continue }
    noose = player.world.grips[0].noose
    excess = player.world.water.vapor_in(noose) + wrung - noose.room
    expect wrung == 2 + 2 * (excess / 24)
    squeezes += 1
  }

  expect squeezes == 3
}

test "rain raises the river, and mist slowly mends the cloud that was wrung" {
  set_time_limit(60s)
  var player = around_target(2)
  player.head_for(far_right, hand_speed)
  player.head_for(point(1400, 700), hand_speed)
  player.head_for(point(0, 700), hand_speed)
  expect player.world.water.river > 720

  player.wait(5)
  expect player.world.water.river > 650
  player.wait(50)
  expect weather.low_water <= player.world.water.river < weather.low_water + 18

  home = player.world.sky.home(target, player.world.time)
  nearby = player.world.water.puffs.filter(puff => distance(puff.form.position, home) < 160.0)
  expect nearby.sum(puff => puff.drops) > 200
}

test "in any scribble, rain begins only inside a loop that's too small" (seed: u8) {
  set_time_limit(120s)
  var player = at_full_size(frame_rate: 50), rng = random.new(seed), angle = 0.0
  for _ in 0..4 {
    center = player.home_of(target, 0) + point(rng.normal(), rng.normal()) * 40.0
    radius = 70.0 + rng.float() * 90.0
    for _ in 0..30 {
      angle += 0.16
      wrung = player.world.wrung
      player.step_to(center + direction(angle) * radius)

      // The rain is the last thing in a step, so the vapor that was inside is what's left and that.
      fresh = player.world.water.rain.filter(drop => drop.velocity == plane.origin)
      expect fresh.size == player.world.wrung - wrung
      for drop in fresh {
        expect player.world.loops.any(noose => {
          lost = fresh.count(other => noose.winds_around(other.position))
          noose.winds_around(drop.position)
            and player.world.water.vapor_in(noose) + lost > noose.room
        })
      }
    }
  }
}

test "turning a phone on its side keeps the clouds and the dragon in view" {
  var world = World(Sky.for_window(390, 800), 1)
  world.resize(Sky.for_window(800, 390))
  for spot in world.water.puffs.map(puff => puff.form.position) + [world.dragon.snout()] {
    expect 0.0 < spot.x < world.sky.width and 0.0 < spot.y < world.surface()
  }
}

fn World.middle_of(self, cloud: Int) -> Point {
  own = @water.puffs.filter(puff => puff.form.home == cloud and puff.form.haze == 0.0)
  plane.middle(own.map(puff => puff.form.position))
}

test "turning a phone doesn't send the clouds through each other" {
  (width, height) = each((390, 800), (800, 390))
  var player = Player.in_window(width, height)
  player.resize(height, width)
  for _ in 0..12 {
    player.wait(1)
    for one in 0..cloud_count {
      for other in 0..one {
        expect distance(player.world.middle_of(one), player.world.middle_of(other)) > 150.0
      }
    }
  }
}

test "a loop, its cloud and its rain all keep their places in a window of a new shape" {
  var player = around_target(1)
  player.head_for(far_right, hand_speed)
  before = copy player.world
  player.world.resize(Sky { width: 1584, height: 810 })

  stretch = point(1.1, 0.9)
  expect player.world.pearl == before.pearl * stretch
  expect player.world.water.spots() == before.water.spots().map(spot => spot * stretch)
  expect player.world.water.rain.size > 30
  for i, drop in player.world.water.rain {
    expect drop.position == before.water.rain[i].position * stretch
  }

  [grip] = player.world.grips else panic("expected one grip")
  expect grip.caught == before.grips[0].caught
  expect distance(grip.noose.center(), before.grips[0].noose.center() * stretch) < 8.0
}

test "whirling on and on lays the coils side by side, and doesn't roll the dragon into a ball" {
  var player = around_target(8, radius: 130, speed: 1200)
  expect player.world.wrung > 150
  body = player.world.dragon.body()
  expect body.count(joint => distance(joint, plane.middle(body)) < 75.0) < body.size / 2
}

test "the top cloud's rain waters the middle terrace, drop for drop" {
  var player = Player(seed: each(1, 2), frame_rate: each(30, 60))
  player.circle_top_cloud(2.2)
  player.move_to(1, 120, 120)
  player.wait_for_last_drop()

  on_terrace = player.landings.count(x => 560.0 <= x <= 720.0)
  expect 225 <= player.landings.size <= 255 and 150 < on_terrace < player.landings.size
  expect counts_in(player.world) == [0, on_terrace, 0]
}

test "a resize keeps the counts, and each terrace's share of the way across" {
  var player = Player()
  player.circle_top_cloud(2.2)
  player.wait(2)
  before = copy player.world.bank
  player.resize(390, 800)
  expect counts_in(player.world)[1] > 0 and player.world.bank == before
}

// Makes this many raindrops at the foot of a terrace, out of a puff that keeps its last drop.
fn World.sprinkle(edit self, terrace: Int, drops: Size) {
  position = point(@sky.x_of(@bank.terraces[terrace]), @surface() + 60.0)
  @water.evaporate(drops + 1, Form { position })
  @water.wring(Loop(0, 0, shapes.circle(position, 5)), 1000)
  expect @water.rain.size == drops
  @water.reshape_puff(@water.puffs.size - 1, Form { position: @sky.home(0, 0) })
}

fn watered(counts: [Size]) -> World {
  var world = World(Sky.for_window(1440, 900), 1)
  for terrace, drops in counts {
    world.sprinkle(terrace, drops)
    world.advance(0.02, world.pearl)
  }

  world
}

test "12 drops ripen a terrace that had 295, and the river gains them all" {
  var world = watered([40, 295, 7])
  world.sprinkle(1, 12)
  river = world.water.river
  world.advance(0.02, world.pearl)
  expect counts_in(world) == [40, 300, 7] and world.water.river == river + 12
}

test "a harvest sends up lanterns once, and five seconds later there are new terraces" {
  var world = watered([300, 300, 299]), scenery = Scenery()
  _ = scenery.follow(world, 0.02)
  expect world.bank.harvests == 0 and scenery.lanterns.is_empty()
  for drops in [1, 30] {
    world.sprinkle(2, drops)
    world.advance(0.02, world.pearl)
    _ = scenery.follow(world, 0.02)
    expect world.bank.harvests == 1 and scenery.lanterns.size == 24
  }

  world.advance(4.95, world.pearl)
  expect counts_in(world) == [300, 300, 300] and Advice.of(world) == :harvest
  world.advance(0.05, world.pearl)
  expect counts_in(world) == [0, 0, 0] and world.bank.harvests == 1
  expect world.bank.terraces.map(terrace => terrace.middle) == [18, 40, 64]

  // The last lantern leaves after two and a half seconds, and rises for nine.
  world.advance(7, world.pearl)
  _ = scenery.follow(world, 0.02)
  expect scenery.lanterns.is_empty()
}

test "the knot comes undone when no cloud is left in it" {
  var player = around_target(1.2)
  player.world.toggle_knot()
  player.wait(0.02)
  expect player.world.is_tied()

  // Wringing always leaves a drop, so this drains the puffs by hand into the first cloud.
  for index in copy player.world.grips[0].caught {
    while player.world.water.puffs[index].drops > 0 { player.world.water.seep(index, 0) }
  }

  player.wait(0.1)
  expect not player.world.is_tied()
}

// Puts the surface where it would be with this many drops in the river.
pub fn flood(edit world: World, drops: F64) { world.level = drops }
