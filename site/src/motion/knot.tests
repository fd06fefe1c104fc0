// These tie a knot, and take its load about. There are more in carry.tests, load.tests and
// pendulum.tests.
import math { tau }
import random
import ../rules/plane { direction, distance, point }
import ./catches { catches_in, expect_kept }
import ./player { Player, around_both, counts_in, tied_after }
import ./sky { cloud_count }

// Leads the pearl level at height `y`, until the mark rests at `x`.
fn carry_to(edit player: Player, x: F64, y: F64) {
  player.move_to(3, x, y)
  for _ in 0..2 {
    player.wait(2.5)
    player.move_to(0.3, (player.at.x + x - player.marks()[0]).clamp(0.0, player.window.x), y)
  }

  player.wait(1)
}

// Circles any cloud with an unsteady hand, in any window, and may pull a little.
fn after_scribble(edit rng: random.Rng) -> Player {
  var player = Player(frame_rate: [20, 50, 120][rng.below(3)])
  (width, height) = [(1280, 800), (390, 800), (844, 390)][rng.below(3)]
  player.resize(width, height)
  center = player.home_of(rng.below(cloud_count), 2)
  radius = (120.0 + rng.float() * 100.0) / player.scale()
  (start, wobble) = (rng.float() * tau, rng.float() * 0.25)
  laps = (1.2 + rng.float() * 1.7) * (if rng.chance(0.5) { 1.0 } else { -1.0 })
  entry = center + direction(start) * radius
  player.move_to(0.6, entry.x, entry.y)
  player.move(laps.abs() * 1.3, part => {
    center + direction(start + part * laps * tau) * (radius * (1.0 + wobble * (part * 9.0).sin()))
  })

  if rng.chance(0.4) {
    player.move_to(0.5, rng.float() * F64(width), rng.float() * F64(height))
  }

  player
}

test "nothing is tied while no cloud is caught" {
  var player = Player()
  player.circle_top_cloud(0.7)
  player.world.toggle_knot()
  expect not player.world.is_tied() and player.world.marks().is_empty()
}

test "a double coil that's whipped about keeps its coils, its room and its cloud" {
  set_time_limit(2m)
  var player = tied_after(2.2, frame_rate: each(10, 60, 144))
  held = catches_in(player.world)
  expect held.map(one => one.coils) == [2]
  for (x, y) in [(1200.0, 100.0), (80.0, 100.0), (640.0, 780.0)] {
    player.move_to(0.5, x, y, now => expect_kept(held, now))
  }

  player.wait(2, now => expect_kept(held, now))
}

test "any tangle that's tied keeps its catches, however it's whipped and the window is resized" {
  set_time_limit(5m)
  var rng = random.new(each(0..30))
  var player = after_scribble(edit rng)
  player.world.toggle_knot()
  held = catches_in(player.world)
  for leg in 0..5 {
    if leg == 3 { player.resize(800, 800) }
    seconds = 0.1 + 0.7 * rng.float()
    goal = point(rng.float(), rng.float()) * player.window
    player.move_to(seconds, goal.x, goal.y, now => expect_kept(held, now))
  }
}

test "the top cloud is carried dry to the left terrace, at any height, and wrung there" {
  set_time_limit(3m)
  var player = tied_after(1.3, seed: each(1, 2), frame_rate: each(20, 60))
  held = catches_in(player.world)
  carry_to(edit player, 320, each(60.0, 160.0, 300.0))
  expect player.marks()[0].is_near(320, 8)
  expect_kept(held, player)
  expect player.world.wrung == 0

  player.world.toggle_knot()
  player.move_to(1, 60, 600)
  player.wait_for_last_drop()
  expect player.landings.size > 100 and 2 * counts_in(player.world)[0] >= player.landings.size
}

test "a load can be brought over the outermost terraces, in any window" {
  set_time_limit(3m)
  var player = tied_after(each(1.3, 2.2), frame_rate: 50)
  (width, height) = each((1280, 800), (390, 800), (844, 390))
  player.resize(width, height)
  for percent in [18.0, 80.0] {
    carry_to(edit player, percent / 100.0 * F64(width), 0.15 * F64(height))
    across = 100.0 * player.marks()[0] / F64(width)
    expect across.is_near(percent, player.world.sky.terrace_reach() / 2.0)
  }
}

test "two loops that are side by side have a mark each" {
  player = around_both(each(1, 2, 3), (1366, 650), point(700, 170), point(915, 330), 108)
  [left, right] = player.marks().sorted() else panic("expected two marks")
  expect left.is_near(700, 10) and right.is_near(903, 10)
}

test "a double coil has one mark" {
  player = tied_after(2.2, seed: each(1, 2, 3))
  expect player.world.grips.any(grip => grip.coils == 2)
  expect player.marks().size == 1 and player.marks()[0].is_near(606, 10)
}

test "the rain lands around the mark, from high in a tall window too" {
  set_time_limit(2m)
  var player = tied_after(1.3)
  player.resize(each(1280, 390), 800)
  carry_to(edit player, 0.6 * player.window.x, 40)
  mark = player.marks()[0]
  player.world.toggle_knot()
  player.move_to(1, each(0.0, player.window.x), 40)
  player.wait_for_last_drop()
  expect player.landings.sorted()[player.landings.size / 2].is_near(mark, 25.0 / player.scale())
}

test "puffs that were carried off drift home once they're freed" {
  set_time_limit(2m)
  var player = tied_after(1.3, frame_rate: 50)
  [held] = catches_in(player.world) else panic("expected one grip")
  carry_to(edit player, 320, 160)
  player.world.toggle_knot()
  for (x, y) in [(1200.0, 50.0), (1200.0, 700.0), (50.0, 700.0)] { player.move_to(1, x, y) }
  player.wait(32)

  home = player.world.sky.home(2, player.world.time)
  own = player.world.water.puffs.filter(puff => held.quirks.has(puff.form.quirk))
  expect not own.is_empty() and own.all(puff => distance(puff.form.position, home) < 200.0)
}
