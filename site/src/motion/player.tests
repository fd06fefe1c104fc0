// Someone with a mouse, who leads the dragon in any test of a whole world. Places are in the
// window's pixels. A move takes whole frames, and calls `look` after each.
import math { tau }
import random { Rng }
import ../rules/plane { Point, direction, distance, point }
import ./reins { Reins }
import ./scenery { Happening }
import ./sky { Sky, cloud_count }
import ./spray { Spray }
import ./world { World }

pub data Player {
  world: World,
  window: Point,
  frame_rate: Int,
  reins: Reins = Reins(),
  spray: Spray,
  news: List<Happening> = [],
  at: Point,
  // How far across each drop was when it landed.
  landings: List<F64> = [],
}

// A fresh page, whose pearl has been taken where it starts.
pub fn Player.in_window(width: Int, height: Int, seed: Int = 1, frame_rate: Int = 60) -> Player {
  (world, window) = (World(Sky.for_window(width, height), seed), point(F64(width), F64(height)))
  at = world.pearl * (window.x / world.sky.width)
  Player { spray: Spray(world), world, window, frame_rate, at }
}

// A fresh page of 1280 by 800, just after a click at (800, 550).
pub fn Player.new(seed: Int = 1, frame_rate: Int = 60) -> Player {
  var player = Player.in_window(1280, 800, seed: seed, frame_rate: frame_rate)
  player.at = point(800, 550)
  player.wait(0.2)
  player
}

// How many of the sky's units a pixel is.
pub fn Player.scale(self) -> F64 { @world.sky.width / @window.x }

// Where a cloud gathers at the world's `time`.
pub fn Player.home_of(self, cloud: Int, time: F64) -> Point {
  @world.sky.home(cloud, time) / @scale()
}

// The place in the window that's nearest to `spot`.
pub fn Player.nearest_to(self, spot: Point) -> Point { spot.max(plane.origin).min(@window) }

// Puts the mouse at `spot`, and plays one frame.
pub fn Player.step_to(edit self, spot: Point) {
  seconds = 1.0 / F64(@frame_rate)
  @at = spot
  @reins.move(@at.x / @window.x, @at.y / @window.y, none)
  @world.advance(seconds, @reins.lead(@world, seconds))
  @news.append(@spray.follow(@world, seconds))
  for drop in @world.landed { @landings.push(drop.position.x / @scale()) }
  expect @world.water.cloud() + @world.water.rain.size + @world.water.river == 2000
  expect @has_load_in_air()
}

pub fn look_away(player: Player) {}

// `path` is given how much of the move is done, from 0 to 1.
pub fn Player.move(edit self, seconds: F64, path: fn(F64) -> Point, look: fn(Player) = look_away) {
  frames = (seconds * F64(@frame_rate)).ceil().to_int_clamped()
  for frame in 1..=frames {
    @step_to(path(F64(frame) / F64(frames)))
    look(self)
  }
}

pub fn Player.move_to(edit self, seconds: F64, x: F64, y: F64, look: fn(Player) = look_away) {
  start = @at
  @move(seconds, part => start.mix(point(x, y), part), look)
}

// The same, at `speed` pixels a second.
pub fn Player.head_for(edit self, goal: Point, speed: F64, look: fn(Player) = look_away) {
  @move_to(distance(@at, goal) / speed, goal.x, goal.y, look)
}

pub fn Player.wait(edit self, seconds: F64, look: fn(Player) = look_away) {
  @move_to(seconds, @at.x, @at.y, look)
}

pub fn Player.wait_for_last_drop(edit self) {
  @wait(0.5)
  while not @world.water.rain.is_empty() { @wait(0.1) }
}

// Goes around `center`, clockwise unless `laps` is negative. It begins `from` that share of a lap
// past the right of it, which is below it unless you say.
pub fn Player.circle(
  edit self,
  center: Point,
  radius: F64,
  laps: F64,
  seconds: F64,
  from: F64 = 0.25,
) {
  @move(seconds, part => center + direction((from + part * laps) * tau) * radius)
}

// This is for a window of 1280 by 800.
pub fn Player.circle_top_cloud(edit self, laps: F64) {
  @move_to(0.4, 650, 370)
  @circle(point(650, 210), 160, laps, 1.6 * laps)
}

pub fn Player.resize(edit self, width: Int, height: Int) {
  window = point(F64(width), F64(height))
  @at *= window / @window
  @window = window
  @world.resize(Sky.for_window(width, height))
  @spray.resize(@world)
  expect @has_load_in_air()
}

// How far across each mark is.
pub fn Player.marks(self) -> List<F64> { @world.marks().map(x => x / @scale()) }

pub fn counts_in(world: World) -> List<Int> { world.bank.terraces.map(terrace => terrace.drops) }

// Whether the middle of each tied puff is in the window and above the river.
fn Player.has_load_in_air(self) -> Bool {
  spots = @world.water.spots()
  not @world.is_tied() or @world.grips.all(grip => grip.caught.all(index => {
    0.0 < spots[index].x < @world.sky.width and 0.0 < spots[index].y < @world.surface()
  }))
}

// A fresh page of 1280 by 800, just after the top cloud was circled and tied.
pub fn tied_after(laps: F64, seed: Int = 1, frame_rate: Int = 60) -> Player {
  var player = Player(seed: seed, frame_rate: frame_rate)
  player.circle_top_cloud(laps)
  player.world.toggle_knot()
  expect player.world.is_tied()
  player
}

// Circles any cloud once, in any window, and ties it with no pull. `radius` is in the sky's units.
pub fn tied_anywhere(edit rng: Rng, radius: F64) -> Player {
  var player = Player(seed: rng.below(1000), frame_rate: [20, 50, 75][rng.below(3)])
  (width, height) = [(1280, 800), (390, 800), (844, 390), (320, 568)][rng.below(4)]
  player.resize(width, height)
  laps = (1.3 + 0.2 * rng.float()) * (if rng.chance(0.5) { 1.0 } else { -1.0 })
  while not player.world.is_tied() {
    center = player.home_of(rng.below(cloud_count), player.world.time)
    player.move_to(0.6, center.x, center.y + radius / player.scale())
    player.circle(center, radius / player.scale(), laps, 1.6 * laps.abs())
    player.world.toggle_knot()
  }

  player
}

// Circles one place and then another counterclockwise, on a fresh page, and asks for a knot.
pub fn around_both(seed: Int, window: (Int, Int), one: Point, other: Point, radius: F64) -> Player {
  var player = Player.in_window(window.0, window.1, seed: seed, frame_rate: 50)
  player.wait(4)
  player.move_to(0.6, one.x, one.y + radius)
  player.circle(one, radius, -1, 1)
  player.move_to(0.5, other.x, other.y + radius)
  player.circle(other, radius, -1.1, 1.1)
  expect player.world.grips.size >= 2
  player.world.toggle_knot()
  player
}
