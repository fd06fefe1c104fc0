// Places are in the pixels of a window of 1280 by 800, as the player's are.
import random
import ./pilot { Pilot, show }
import ./player { Player, counts_in, tied_after }
import ./world { flood }

fn high_above_river(frame_rate: Int = 60) -> Player {
  var player = Player(frame_rate: frame_rate)
  player.move_to(1, 800, 200)
  player.wait(3)
  player
}

// The most droplets and ripples that there were at once near a place, and the highest droplet.
// Only those that are rising count, which leaves out drips.
data Splash { droplets: Int = 0, ripples: Int = 0, height: F64 = 0.0 }

fn Splash.note(edit self, player: Player, x: F64) {
  (scale, surface) = (player.scale(), player.world.surface())
  rising = player.spray.droplets.filter(droplet => droplet.drop.velocity.y < 0.0)
  spots = rising.map(droplet => droplet.drop.position)
  near = spots.filter(spot => (spot.x / scale - x).abs() < 120.0)
  @droplets = max(@droplets, near.size)
  @ripples = max(@ripples, player.spray.ripples.count(one => (one.x / scale - x).abs() < 40.0))
  for spot in near { @height = max(@height, (surface - spot.y) / scale) }
}

fn plunge_in(seconds: F64, frame_rate: Int) -> Splash {
  var player = high_above_river(frame_rate), splash = Splash {}
  player.move_to(seconds, 800, 780, now => splash.note(now, 800))
  player.move_to(1, 800, 780, now => splash.note(now, 800))
  splash
}

test "the faster the plunge, the higher and thicker the spray, and a slow dip only ripples" {
  set_time_limit(2m)
  frame_rate = each(10, 60, 144)
  [fast, brisk, slow] =
    [0.3, 0.9, 4.0][..].map(seconds => plunge_in(seconds, frame_rate)) else panic("there are three")
  expect fast.height >= 60.0 and fast.droplets >= 40
  expect 5 < brisk.droplets < fast.droplets and 10.0 < brisk.height < fast.height
  expect slow.droplets == 0 and slow.ripples >= 2
}

test "there's spray where the head comes out" {
  var player = high_above_river(), splash = Splash {}
  player.move_to(0.3, 800, 780)
  player.wait(each(1.0, 5.0))
  var exit: F64? = none
  player.move_to(0.6, 1200, 100, now => {
    snout = now.world.dragon.snout()
    if exit is none and snout.y < now.world.surface() - 14.0 {
      exit = snout.x
      rising = now.spray.droplets.filter(droplet => droplet.drop.velocity.y < -200.0)
      expect rising.count(droplet => (droplet.drop.position.x - snout.x).abs() < 40.0) >= 20
    }

    splash.note(now, 880)
  })

  expect exit is not none and splash.height > 60.0
}

// The joints that a drip has just left. A drip begins right on its joint, and then falls away.
fn dripping(player: Player) -> List<Int> {
  body = player.world.dragon.body()
  player.spray.droplets.filter_map(droplet => body.find(droplet.drop.position))
}

test "the head and neck drip on the way up, and are dry within three seconds" {
  set_time_limit(2m)
  var player = high_above_river(each(10, 60, 144))
  player.move_to(0.3, 800, 780)
  player.wait(each(1.0, 5.0))
  var drips = 0, left = player.world.time
  player.move_to(0.6, 1200, 100, now => {
    if now.world.dragon.joints[..12].any(joint => joint.position.y > now.world.surface()) {
      left = now.world.time
    }

    drips += dripping(now).count(joint => joint < 12)
  })

  expect drips >= 8
  var last = 0.0
  player.move_to(5, 1200, 100, now => {
    if dripping(now).any(joint => joint < 12) { last = now.world.time }
  })

  expect 1.2 < last - left < 3.0
}

test "a stretch that has stayed out of the river doesn't drip" {
  var player = Player(), deepest = 0, drips = 0
  for x in [100.0, 1200.0, 200.0] { player.move_to(1, x, 80) }
  player.wait(3)
  for (seconds, y) in [(0.5, 760.0), (0.2, 760.0), (0.15, 600.0)] {
    player.move_to(seconds, 200, y, now => {
      surface = now.world.surface()
      under = now.world.dragon.body().find_last_where(spot => spot.y > surface)
      deepest = max(deepest, under else 0)
      expect dripping(now).all(joint => joint <= deepest)
    })
  }

  player.move_to(1, 200, 600, now => { drips += dripping(now).size })
  expect deepest < 30 and drips > 10
}

test "a droplet falls just as a raindrop does, and leaves a small ripple where it lands" {
  world = World(Sky.for_window(1280, 800), 1)
  var drop = Raindrop { position: point(700, 300), velocity: point(80, -300) }
  var spray = Spray(world)
  spray.droplets.push(Droplet { drop, radius: 2 })
  while drop.position.y < world.surface() {
    expect spray.droplets.map(droplet => droplet.drop) == [drop] and spray.ripples.is_empty()
    weather.blow(edit drop, 0.02)
    _ = spray.follow(world, 0.02)
  }

  expect spray.droplets.is_empty() and spray.ripples.size == 1
  expect spray.ripples[0].x == drop.position.x and spray.ripples[0].size < 1.0
}

fn is_in_river(player: Player) -> Bool {
  player.world.dragon.joints.any(joint => joint.position.y > player.world.surface())
}

test "a dragon that hovers in the river has no spray, tied or not, and a resize makes none" {
  set_time_limit(3m)
  is_tied = each(false, true)
  var player = if is_tied { tied_after(1.3) } else { high_above_river() }
  if is_tied { player.wait(2) }
  expect player.world.is_tied() == is_tied

  (x, y) = each((800.0, 780.0), (30.0, 790.0), (300.0, 740.0))
  var splash = Splash {}
  player.move_to(0.3, x, y, now => splash.note(now, x))
  player.move_to(5, x, y, now => splash.note(now, x))
  expect is_in_river(player) and splash.droplets > 0
  for (width, height) in [(1280, 800), (390, 800), (844, 390)] {
    player.resize(width, height)
    player.wait(2, now => { expect now.spray.droplets.is_empty() })
  }
}

test "a river that rises past a hovering dragon throws no spray" {
  var player = high_above_river()
  player.move_to(0.3, 800, 720)
  player.wait(5)

  // No real river rises this fast.
  var world = copy player.world, spray = copy player.spray
  flood(edit world, 2000)
  _ = spray.follow(world, 0.02)
  expect world.surface() < player.world.surface() - 70.0 and spray.droplets.is_empty()
}

test "a resize keeps each droplet's place in the picture" {
  var player = high_above_river()
  player.move_to(0.3, 800, 780)
  player.wait(0.3)
  shares = player.spray.droplets.map(one => one.drop.position / player.world.sky.at(1, 1))
  player.resize(390, 800)
  expect shares.size > 40 and player.spray.droplets.size == shares.size
  for i, droplet in player.spray.droplets {
    expect plane.distance(droplet.drop.position / player.world.sky.at(1, 1), shares[i]) < 1e-9
  }
}

test "spray isn't rain: it changes no count, and waters no terrace" {
  var player = Player()
  player.move_to(0.3, 960, 500)
  player.move_to(0.2, 960, 780)
  player.wait(0.3)
  expect player.spray.droplets.size > 30 and player.world.water.rain.is_empty()
  player.wait(2)
  expect counts_in(player.world) == [0, 0, 0] and player.world.wrung == 0
}

// The totals were recorded before the dragon could get wet. A change to how it moves changes them.
test "through a plunge and a climb, the body is where it was before there was any spray" {
  var player = Player(), total = point(0, 0)
  for (seconds, goal, recorded) in [
    (1.0, point(800, 200), point(523_708.284, 5_879_868.751)),
    (3.0, point(800, 200), point(7_490_964.78, 23_281_231.353)),
    (0.3, point(800, 780), point(8_467_378.726, 24_949_192.616)),
    (1.0, point(800, 780), point(13_320_257.258, 30_716_195.146)),
    (0.6, point(1200, 100), point(16_761_879.597, 34_305_734.586)),
    (3.0, point(1200, 100), point(39_641_232.002, 50_573_694.149)),
  ] {
    player.move_to(seconds, goal.x, goal.y, now => {
      for joint in now.world.dragon.body() { total += joint }
    })

    expect plane.distance(total, recorded) < 0.01
  }
}

test "through a long thrash the specks stay few, and the last plunge still splashes" {
  set_time_limit(2m)
  var player = Player(frame_rate: 30), rng = random.new(each(1, 2)), most = 0
  for lap in 0..120 {
    (x, y) = (rng.float() * 1280.0, if lap % 2 == 0 { 790.0 } else { 450.0 + rng.float() * 200.0 })
    player.move_to(0.25, x, y, now => { most = max(most, now.spray.specks()) })
  }

  expect 200 < most <= 320
  var splash = Splash {}
  player.move_to(0.4, 640, 300)
  player.move_to(0.2, 640, 780)
  player.move_to(0.4, 640, 780, now => splash.note(now, 640))
  expect splash.droplets >= 30 and splash.height >= 60.0
}

test "the dragon splashes when it flies itself" {
  var player = high_above_river()
  player.move_to(0.3, 800, 780)
  player.wait(5)
  var world = copy player.world, spray = copy player.spray, pilot = Pilot(), most = 0
  for _ in 0..100 {
    show(edit pilot, edit world, 0.02)
    _ = spray.follow(world, 0.02)
    most = max(most, spray.droplets.size)
  }

  expect most > 10
}

test "a plunge is news once, for the sound, and a slow dip isn't" {
  (seconds, plunges) = each((0.3, 1), (5.0, 0))
  var player = Player()
  for x in [100.0, 1200.0, 200.0] { player.move_to(1, x, 80) }
  player.move_to(seconds, 200, 780)
  player.wait(0.5)
  expect is_in_river(player) and player.news.size == plunges
  expect player.news.all(one => one is :splash(force) and 0.8 < force <= 1.0)
}

// When and where the head went under, how fast it was sinking in pixels a second, and how many
// droplets rose within 100 pixels of there in the next 0.15 seconds.
data Plunge { time: F64, place: Point, speed: F64, droplets: Int = 0 }

// Leads the pearl to each place in turn, and notes each plunge.
fn plunges_along(edit player: Player, legs: [(F64, F64, F64)]) -> List<Plunge> {
  var plunges = List<Plunge>(), before = player.world.dragon.snout()
  for (seconds, x, y) in legs {
    player.move_to(seconds, x, y, now => {
      (snout, surface) = (now.world.dragon.snout(), now.world.surface())
      if before.y <= surface < snout.y {
        speed = (snout.y - before.y) * F64(now.frame_rate) / now.scale()
        place = before.mix(snout, ramp(surface, before.y, snout.y))
        plunges.push(Plunge { time: now.world.time, place, speed })
      }

      // A droplet is right on the surface only in the frame that it's thrown.
      thrown = now.spray.droplets.map(one => one.drop.position).filter(spot => spot.y == surface)
      for edit plunge in plunges {
        near = thrown.count(spot => plane.distance(spot, plunge.place) < 100.0 * now.scale())
        if now.world.time - plunge.time < 0.14 { plunge.droplets += near }
      }

      before = snout
    })
  }

  plunges
}

test "each of twelve plunges at one place throws spray" {
  set_time_limit(2m)
  (top, seconds) = each((600.0, 0.4), (300.0, 0.5))
  var player = Player(frame_rate: each(20, 30, 60))
  legs = List.filled_by(24, leg => {
    if leg % 2 == 0 { (seconds, 950.0, 790.0) } else { (seconds, 970.0, top) }
  })

  plunges = plunges_along(edit player, legs)
  expect plunges.size == 12
  for plunge in plunges { expect plunge.droplets >= 15 }
}

test "in any thrash, each fast plunge of the head throws spray" {
  set_time_limit(3m)
  var rng = random.new(each(0..32))
  var player = Player(frame_rate: [15, 20, 30, 60, 144][rng.below(5)])
  (width, pace) = ([20.0, 200.0, 900.0][rng.below(3)], 0.15 + 0.25 * rng.float())
  legs = List.filled_by(30, leg => {
    y = if leg % 2 == 0 { 790.0 } else { 300.0 + 300.0 * rng.float() }
    (pace, 200.0 + width * rng.float(), y)
  })

  fast = plunges_along(edit player, legs + [(0.2, 640.0, 300.0)]).filter(one => one.speed >= 500.0)
  expect fast.size >= 3
  for plunge in fast { expect plunge.droplets >= 15 }
}
