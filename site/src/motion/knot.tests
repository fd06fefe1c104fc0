import math { tau }
import random
import ./advice { Advice }
import ./player { Player, counts_in, tied_after }
import ./sky { Sky, cloud_count }
import ./wake { Wake }
import ./world { World }

fn mark_of(player: Player) -> F64 { player.world.marks()[0] / player.scale() }

// Leads the pearl level at height `y`, until the mark rests at `x`.
fn carry_to(edit player: Player, x: F64, y: F64) {
  player.move_to(3, x, y)
  for _ in 0..2 {
    player.wait(2.5)
    player.move_to(0.3, (player.at.x + x - mark_of(player)).clamp(0.0, player.window.x), y)
  }

  player.wait(1)
}

// What a grip held when it was tied. A puff is known by its quirk, since its number can change.
data Catch { quirks: List<F64>, coils: Int, room: Int }

fn catches(world: World) -> List<Catch> {
  world.grips.map(grip => Catch {
    quirks: grip.caught.map(index => world.water.puffs[index].form.quirk),
    coils: grip.coils,
    room: grip.noose.room,
  })
}

fn Catch.is_kept_in(self, world: World) -> Bool {
  forms = world.water.puffs.map(puff => puff.form).filter(form => @quirks.has(form.quirk))
  is_in_air = forms.all(form => {
    0.0 < form.position.x < world.sky.width and 0.0 < form.position.y < world.surface()
  })

  coils =
    forms.map(form => world.loops.map(noose => noose.turns_around(form.position)).max() else 0)
  has_room = forms.all(form => {
    noose = world.loops.first_where(noose => noose.winds_around(form.position)) else return false
    10 * (noose.room - @room).abs() <= @room
  })

  world.is_tied() and is_in_air and has_room and coils.max() == @coils
}

// Expects each catch to be as it was tied.
fn expect_kept(held: [Catch], player: Player) {
  expect held.all(one => one.is_kept_in(player.world))
}

test "nothing is tied while no cloud is caught" {
  var player = Player()
  player.circle_top_cloud(0.7)
  player.world.toggle_knot()
  expect not player.world.is_tied() and player.world.marks().is_empty()
}

test "the top cloud is carried dry to the left terrace, at any height, and wrung there" {
  set_time_limit(3m)
  var player = tied_after(1.3, seed: each(1, 2), frame_rate: each(20, 60))
  held = catches(player.world)
  carry_to(edit player, 320, each(60.0, 160.0, 300.0))
  expect mark_of(player).is_near(320, 8)
  expect_kept(held, player)
  expect player.world.wrung == 0

  player.world.toggle_knot()
  player.move_to(1, 60, 600)
  player.wait_for_last_drop()
  expect player.landings.size > 100 and 2 * counts_in(player.world)[0] >= player.landings.size
}

test "the rain lands around the mark, from high in a tall window too" {
  set_time_limit(2m)
  var player = tied_after(1.3)
  player.resize(each(1280, 390), 800)
  carry_to(edit player, 0.6 * player.window.x, 40)
  mark = mark_of(player)
  player.world.toggle_knot()
  player.move_to(1, each(0.0, player.window.x), 40)
  player.wait_for_last_drop()
  expect player.landings.sorted()[player.landings.size / 2].is_near(mark, 25.0 / player.scale())
}

test "a double coil that's whipped about keeps its coils, its room and its cloud" {
  set_time_limit(2m)
  var player = tied_after(2.2, frame_rate: each(10, 60, 144))
  held = catches(player.world)
  expect held.map(one => one.coils) == [2]
  for (x, y) in [(1200.0, 100.0), (80.0, 100.0), (640.0, 780.0)] {
    player.move_to(0.5, x, y, now => expect_kept(held, now))
  }

  player.wait(2, now => expect_kept(held, now))
}

// Circles any cloud with an unsteady hand, in any window, and may pull a little.
fn after_scribble(edit rng: random.Rng) -> Player {
  var player = Player(frame_rate: [20, 50, 120][rng.below(3)])
  (width, height) = [(1280, 800), (390, 800), (844, 390)][rng.below(3)]
  player.resize(width, height)
  center = player.home_of(rng.below(cloud_count), 2)
  radius = (120.0 + rng.float() * 100.0) / player.scale()
  (start, wobble) = (rng.float() * tau, rng.float() * 0.25)
  laps = (1.2 + rng.float() * 1.7) * (if rng.chance(0.5) { 1.0 } else { -1.0 })
  entry = center + direction(start) * radius
  player.move_to(0.6, entry.x, entry.y)
  player.move(laps.abs() * 1.3, part => {
    center + direction(start + part * laps * tau) * (radius * (1.0 + wobble * (part * 9.0).sin()))
  })

  if rng.chance(0.4) {
    player.move_to(0.5, rng.float() * F64(width), rng.float() * F64(height))
  }

  player
}

test "any tangle that's tied keeps its catches, however it's whipped and the window is resized" {
  set_time_limit(5m)
  var rng = random.new(each(0..30))
  var player = after_scribble(edit rng)
  player.world.toggle_knot()
  held = catches(player.world)
  for leg in 0..5 {
    if leg == 3 { player.resize(800, 800) }
    seconds = 0.1 + 0.7 * rng.float()
    goal = point(rng.float(), rng.float()) * player.window
    player.move_to(seconds, goal.x, goal.y, now => expect_kept(held, now))
  }
}

test "a load can be brought over the outermost terraces, in any window" {
  set_time_limit(3m)
  var player = tied_after(each(1.3, 2.2), frame_rate: 50)
  (width, height) = each((1280, 800), (390, 800), (844, 390))
  player.resize(width, height)
  for percent in [18.0, 80.0] {
    carry_to(edit player, percent / 100.0 * F64(width), 0.15 * F64(height))
    across = 100.0 * mark_of(player) / F64(width)
    expect across.is_near(percent, player.world.sky.terrace_reach() / 2.0)
  }
}

fn cloud_of(player: Player) -> Point {
  (player.world.load() else panic("it isn't tied")).cloud / player.scale()
}

test "the load lags behind the head, swings past it, and comes to hang below it" {
  var player = tied_after(1.3)
  player.move_to(0.5, 500, 100)
  player.wait(4)
  player.move_to(0.5, 800, 100)
  expect cloud_of(player).x < 720.0

  var farthest = 0.0
  for _ in 0..50 {
    player.wait(0.1)
    farthest = max(farthest, cloud_of(player).x)
  }

  expect farthest > 830.0 and cloud_of(player).x.is_near(800, 10) and cloud_of(player).y > 300.0
}

test "a towed loop catches the puffs that it sweeps up, and rains as it goes once it's too small" {
  var player = tied_after(1.3)
  player.move_to(1.5, 1000, 120)
  player.wait(1)
  expect player.world.grips[0].caught.size > 14 and player.world.wrung == 0

  player.move_to(0.6, 100, 300)
  player.wait(0.5)
  expect player.world.is_tied() and player.world.wrung > 0
}

test "puffs that were carried off drift home once they're freed" {
  set_time_limit(2m)
  var player = tied_after(1.3, frame_rate: 50)
  [held] = catches(player.world) else panic("expected one grip")
  carry_to(edit player, 320, 160)
  player.world.toggle_knot()
  for (x, y) in [(1200.0, 50.0), (1200.0, 700.0), (50.0, 700.0)] { player.move_to(1, x, y) }
  player.wait(32)

  home = player.world.sky.home(2, player.world.time)
  own = player.world.water.puffs.filter(puff => held.quirks.has(puff.form.quirk))
  expect not own.is_empty() and own.all(puff => distance(puff.form.position, home) < 200.0)
}

test "a head that's led under its load doesn't wedge it in a corner" {
  var player = tied_after(1.3)
  player.resize(390, 800)
  for (x, y) in [(200.0, 780.0), (100.0, 500.0), (60.0, 60.0)] { player.move_to(0.3, x, y) }
  player.wait(4)
  expect cloud_of(player).y > 150.0
}

test "a puff that's swept up against the side of the window doesn't fling the load" {
  var player = tied_after(1.3, frame_rate: 50)
  player.resize(390, 800)
  player.move_to(3, 70, 120)
  for _ in 0..20 {
    player.wait(0.2)
    expect cloud_of(player).x < 130.0
  }
}

test "a snug loop is carried gently past two clouds without pouring, and can then be wrung" {
  set_time_limit(5m)
  (radius, most_lost) = each((115.0, 30), (125.0, 0))
  (seed, frame_rate) = each((1, 60), (2, 20), (7, 30), (10, 50))
  var player = Player(seed: seed, frame_rate: frame_rate)
  player.move_to(0.6, 1068, 360)
  player.circle(point(1068, 245), radius, 1.3, 1.3 * 1.6)
  player.world.toggle_knot()
  player.move_to(8, 320, 100)
  player.wait(3)
  expect player.world.is_tied() and player.world.wrung <= most_lost

  player.world.toggle_knot()
  player.move_to(1, 1100, 300)
  player.wait(1)
  expect player.world.wrung > 100
}

// Circles any cloud once, in any window, and ties it with no pull. `radius` is in the sky's units.
fn tied_anywhere(edit rng: random.Rng, radius: F64) -> Player {
  var player = Player(seed: rng.below(1000), frame_rate: [20, 50, 75][rng.below(3)])
  (width, height) = [(1280, 800), (390, 800), (844, 390), (320, 568)][rng.below(4)]
  player.resize(width, height)
  laps = (1.3 + 0.2 * rng.float()) * (if rng.chance(0.5) { 1.0 } else { -1.0 })
  while not player.world.is_tied() {
    center = player.home_of(rng.below(cloud_count), player.world.time)
    player.move_to(0.6, center.x, center.y + radius / player.scale())
    player.circle(center, radius / player.scale(), laps, 1.6 * laps.abs())
    player.world.toggle_knot()
  }

  player
}

// How many of the caught drops don't fit in their loops.
fn excess_in(world: World) -> Int {
  world.grips.sum(grip => max(0, world.water.vapor_in(grip.noose) - grip.noose.room))
}

test "on any gentle carry, a loop that wasn't pulled loses no drop that fitted when it was tied" {
  set_time_limit(5m)
  var rng = random.new(each(0..20))
  radius = 110.0 + 50.0 * rng.float()
  var player = tied_anywhere(edit rng, radius)
  (held, wrung, excess) = (catches(player.world), player.world.wrung, excess_in(player.world))
  while player.world.time < 15.0 {
    goal = point(rng.float(), rng.float()) * player.window
    speed = if rng.chance(0.5) { 150.0 } else { 80.0 }
    player.head_for(goal, speed, now => expect_kept(held, now))
    if rng.chance(0.2) { player.resize(800, 800) }
  }

  expect player.world.wrung - wrung <= excess
}

test "a loop that was pulled tight sweeps up what it meets and rains, however gently it's carried" {
  set_time_limit(2m)
  var player = Player(frame_rate: 50)
  is_doubled = each(false, true)
  player.circle_top_cloud(if is_doubled { 2.2 } else { 1.1 })
  if not is_doubled { player.move_to(0.6, 60, 300) }
  player.wait(each(0.3, 4.0))
  expect player.world.wrung > 0
  player.world.toggle_knot()
  player.move_to(4, 640, 100)
  wrung = player.world.wrung
  player.move_to(4, 1100, 100)
  expect player.world.is_tied() and player.world.wrung > wrung + 50
}

test "a snug loop that's tied with over 30 drops too many gives a little, and loses fewer" {
  set_time_limit(2m)
  var player = Player(), radius = 116.0
  while excess_in(player.world) <= 30 {
    radius -= 1.0
    player = Player()
    player.move_to(0.6, 1068, 245.0 + radius)
    player.circle(point(1068, 245), radius, 1.3, 1.3 * 1.6)
  }

  player.world.toggle_knot()
  held = catches(player.world)
  player.move_to(3, 800, 100, now => expect_kept(held, now))
  expect 0 < player.world.wrung <= 30
}

// Circles one place and then another counterclockwise, on a fresh page, and asks for a knot.
fn around_both(seed: Int, window: (Int, Int), one: Point, other: Point, radius: F64) -> Player {
  var player = Player.in_window(window.0, window.1, seed: seed, frame_rate: 50)
  player.wait(4)
  player.move_to(0.6, one.x, one.y + radius)
  player.circle(one, radius, -1, 1)
  player.move_to(0.5, other.x, other.y + radius)
  player.circle(other, radius, -1.1, 1.1)
  expect player.world.grips.size >= 2
  player.world.toggle_knot()
  player
}

// The player checks on each frame, and after each resize, that tied cloud is in the air.
test "two clouds that are far apart aren't carried out of the window" {
  set_time_limit(2m)
  var player = around_both(each(1, 2), (1366, 650), point(234, 221), point(1134, 189), 108)
  player.move_to(1.5, 683, 98)
  expect not player.world.is_tied() and Advice.of(player.world) == :too_wide
  player.wait(10)
}

test "nor does turning a phone take them off the screen" {
  set_time_limit(2m)
  var player = around_both(each(1, 2), (844, 390), point(145, 132), point(701, 114), 66)
  player.resize(390, 844)
  expect not player.world.is_tied() and Advice.of(player.world) == :too_wide
  player.wait(5)
  expect distance(player.world.dragon.snout(), player.world.pearl) < 31.0
}

// Whether two caught puffs are further apart than README.md allows in a sky of that shape.
fn is_past_limit(world: World, sky: Sky) -> Bool {
  spots = world.grips.flat_map(grip => grip.caught.map(index => world.water.spots()[index]))
  limit = min(sky.width, sky.height * world.surface() / world.sky.height) - 20.0
  spots.any(one => spots.any(other => distance(one, other) > limit))
}

fn any_window(edit rng: random.Rng) -> (Int, Int) {
  if rng.chance(0.2) { return [(2400, 200), (200, 1600)][rng.below(2)] }
  (320 + rng.below(1300), 300 + rng.below(700))
}

test "any number of loops are carried in the air in any window, unless they're too wide to tie" {
  set_time_limit(5m)
  var rng = random.new(each(0..40))
  var player = Player(seed: rng.below(1000), frame_rate: [20, 50][rng.below(2)])
  (width, height) = any_window(edit rng)
  player.resize(width, height)
  (radius, spin) = (130.0 / player.scale(), if rng.chance(0.5) { 1.0 } else { -1.0 })
  for done in 0..12 {
    if done >= 2 and player.world.grips.size >= 2 { break }
    center = player.home_of(rng.below(cloud_count), player.world.time)
    player.move_to(0.5, center.x, center.y + radius)
    player.circle(center, radius, 1.1 * spin, 1)
  }

  player.world.toggle_knot()
  var fits = not player.world.grips.is_empty() and not is_past_limit(player.world, player.world.sky)
  for _ in 0..4 {
    goal = point(rng.float(), rng.float()) * player.window
    player.move_to(0.2 + 1.3 * rng.float(), goal.x, goal.y, now => {
      fits = fits and not is_past_limit(now.world, now.world.sky)
      expect now.world.is_tied() == fits
    })

    (across, down) = any_window(edit rng)
    fits = fits and not is_past_limit(player.world, Sky.for_window(across, down))
    player.resize(across, down)
    expect player.world.is_tied() == fits
  }
}

test "two neighbors are tied and carried, in a short window and on a phone that's turned" {
  set_time_limit(2m)
  (width, height) = each((1366, 650), (844, 390))
  (sky, first) = (Sky.for_window(width, height), each(0, 2))
  pixel = F64(width) / sky.width
  (one, other) = (sky.home(first, 6) * pixel, sky.home(first + 1, 6) * pixel)
  var player = around_both(2, (width, height), one, other, 131.0 * pixel)
  held = catches(player.world)
  player.move_to(3, 0.6 * F64(width), 0.15 * F64(height), now => expect_kept(held, now))
  player.resize(height, width)
  player.wait(4, now => expect_kept(held, now))
  expect distance(player.world.dragon.snout(), player.world.pearl) < 31.0
}

// Lowers the pearl to `y`, and waits. The mark stays under `fastest` pixels a second, the load
// doesn't jump, and its coils throw no spray.
fn lower(edit player: Player, seconds: F64, y: F64, fastest: F64) {
  frame = 1.0 / F64(player.frame_rate)
  var wake = Wake(player.world), mark = mark_of(player), lowest = 0.0
  for time in [seconds, 3.0] {
    player.move_to(time, player.at.x, y, now => {
      load = now.world.load() else panic("the knot has come undone")
      expect (mark_of(now) - mark).abs() <= fastest * frame and load.cloud.y > lowest - 70.0
      (mark, lowest) = (mark_of(now), max(lowest, load.cloud.y))
      for breach in wake.follow(now.world, frame) {
        expect breach.force == 0.0 or not (load.first <= breach.joint <= load.last)
      }
    })
  }

  expect distance(player.world.dragon.snout(), player.world.pearl) < 31.0
}

test "a load that's lowered to the river settles on it and eases aside, with no splash" {
  set_time_limit(5m)
  var player = Player(seed: each(1, 2), frame_rate: each(20, 60, 144))
  player.move_to(0.4, 650, 370)
  player.circle(point(650, 210), 160, 1.3, 2.1)
  player.world.toggle_knot()
  player.move_to(3, 800, 200)
  player.wait(6)
  player.news.clear()
  lower(edit player, 5, 500, 180)
  expect player.news.is_empty() and (mark_of(player) - 800.0).abs() > 200.0
}

test "wherever a load is lowered slowly, in any window, it goes little faster than the pearl" {
  set_time_limit(5m)
  var rng = random.new(each(0..20))
  radius = 140.0 + 50.0 * rng.float()
  var player = tied_anywhere(edit rng, radius)
  player.move_to(3, player.window.x * [0.5, rng.float(), rng.float()][rng.below(3)], 20)
  player.wait(4)

  // It's brought quickly to just above the river, or a tall window would take too long.
  clear = (player.world.surface() - 650.0) / player.scale()
  player.move_to(2, player.at.x, max(20.0, clear))
  player.wait(1)
  (speed, depth) = ((60.0 + 60.0 * rng.float()) / player.scale(), player.window.y * 0.75)
  lower(edit player, (depth - player.at.y) / speed, depth, 3.0 * speed)
}

test "a head that's left far above its pearl by a resize doesn't wait long for the load" {
  var player = tied_after(1.3, frame_rate: 50)
  player.resize(390, 800)
  player.move_to(1, 195, 480)
  player.wait(4)
  player.resize(844, 390)
  player.wait(3)
  expect distance(player.world.dragon.snout(), player.world.pearl) < 31.0
}
