// Someone with a mouse, for the tests that follow a whole game. Places are in the window's pixels.
import math { tau }
import ../rules/plane { Point, point }
import ./reins { Reins }
import ./scenery { Happening }
import ./sky { Sky }
import ./spray { Spray }
import ./world { World }

pub data Player {
  world: World,
  window: Point,
  frame_rate: Int,
  reins: Reins = Reins(),
  spray: Spray,
  news: List<Happening> = [],
  at: Point = point(800, 550),
  // How far across each drop was when it landed.
  landings: List<F64> = [],
}

// A fresh page of 1280 by 800, just after a click at (800, 550).
pub fn Player.new(seed: Int = 1, frame_rate: Int = 60) -> Player {
  world = World(Sky.for_window(1280, 800), seed)
  var player = Player { spray: Spray(world), world, window: point(1280, 800), frame_rate }
  player.wait(0.2)
  player
}

// How many of the sky's units a pixel is.
pub fn Player.scale(self) -> F64 { @world.sky.width / @window.x }

pub fn Player.move(edit self, seconds: F64, path: fn(F64) -> Point) {
  frames = (seconds * F64(@frame_rate)).ceil().to_int_clamped()
  for frame in 1..=frames {
    @at = path(F64(frame) / F64(frames))
    @reins.move(@at.x / @window.x, @at.y / @window.y, none)
    @world.advance(1.0 / F64(@frame_rate), @reins.lead(@world, 1.0 / F64(@frame_rate)))
    @news.append(@spray.follow(@world, 1.0 / F64(@frame_rate)))
    for drop in @world.splashes { @landings.push(drop.position.x / @scale()) }
    expect @world.water.cloud() + @world.water.rain.size + @world.water.river == 2000
    expect @has_load_in_air()
  }
}

pub fn Player.move_to(edit self, seconds: F64, x: F64, y: F64) {
  start = @at
  @move(seconds, part => start.mix(point(x, y), part))
}

// The same, but it calls `look` after each frame.
pub fn Player.watch_to(edit self, seconds: F64, x: F64, y: F64, look: fn(Player)) {
  (start, frames) = (@at, (seconds * F64(@frame_rate)).round().to_int_clamped())
  for frame in 1..=frames {
    @move(0.001, _ => start.mix(point(x, y), F64(frame) / F64(frames)))
    look(self)
  }
}

pub fn Player.wait(edit self, seconds: F64) { @move_to(seconds, @at.x, @at.y) }

pub fn Player.wait_for_last_drop(edit self) {
  @wait(0.5)
  while not @world.water.rain.is_empty() { @wait(0.1) }
}

// Goes clockwise around the cloud at (650, 210), from below it.
pub fn Player.circle_top_cloud(edit self, laps: F64, approach: F64 = 0.4) {
  @move_to(approach, 650, 370)
  @move(1.6 * laps, part => point(650, 210) + plane.direction((0.25 + part * laps) * tau) * 160.0)
}

// Goes around `center` from below it, clockwise unless `laps` is negative.
pub fn Player.circle(edit self, center: Point, radius: F64, laps: F64, seconds: F64) {
  @move(seconds, part => center + plane.direction((0.25 + part * laps) * tau) * radius)
}

// Whether the middle of each tied puff is in the window and above the river.
fn Player.has_load_in_air(self) -> Bool {
  spots = @world.water.spots()
  not @world.is_tied() or @world.grips.all(grip => grip.caught.all(index => {
    0.0 < spots[index].x < @world.sky.width and 0.0 < spots[index].y < @world.surface()
  }))
}

pub fn Player.resize(edit self, width: Int, height: Int) {
  window = point(F64(width), F64(height))
  @at *= window / @window
  @window = window
  @world.resize(Sky.for_window(width, height))
  @spray.resize(@world)
  expect @has_load_in_air()
}

pub fn Player.counts(self) -> List<Int> { @world.bank.terraces.map(terrace => terrace.drops) }

test "the top cloud's rain waters the middle terrace, drop for drop" {
  var player = Player(seed: each(1, 2), frame_rate: each(30, 60))
  player.circle_top_cloud(2.2)
  player.move_to(1, 120, 120)
  player.wait_for_last_drop()

  on_terrace = player.landings.count(x => 560.0 <= x <= 720.0)
  expect 225 <= player.landings.size <= 255 and 150 < on_terrace < player.landings.size
  expect player.counts() == [0, on_terrace, 0]
}

test "a resize keeps the counts, and each terrace's share of the way across" {
  var player = Player()
  player.circle_top_cloud(2.2)
  player.wait(2)
  before = copy player.world.bank
  player.resize(390, 800)
  expect player.counts()[1] > 0 and player.world.bank == before
}

// The totals were recorded before the dragon could get wet. A change to how it moves changes them.
test "through a plunge and a climb, the body is where it was before there was any spray" {
  var player = Player(), total = point(0, 0)
  for (seconds, goal, recorded) in [
    (1.0, point(800, 200), point(523_708.284, 5_879_868.751)),
    (3.0, point(800, 200), point(7_490_964.78, 23_281_231.353)),
    (0.3, point(800, 780), point(8_467_378.726, 24_949_192.616)),
    (1.0, point(800, 780), point(13_320_257.258, 30_716_195.146)),
    (0.6, point(1200, 100), point(16_761_879.597, 34_305_734.586)),
    (3.0, point(1200, 100), point(39_641_232.002, 50_573_694.149)),
  ] {
    player.watch_to(seconds, goal.x, goal.y, now => {
      for joint in now.world.dragon.body() { total += joint }
    })

    expect plane.distance(total, recorded) < 0.01
  }
}
