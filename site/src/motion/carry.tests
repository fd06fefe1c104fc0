// These compare gentle carries with rough ones.
import random
import ../rules/plane { point }
import ./catches { catches_in, expect_kept }
import ./player { Player, tied_after, tied_anywhere }
import ./world { World }

// How many of the caught drops don't fit in their loops.
fn excess_in(world: World) -> Int {
  world.grips.sum(grip => max(0, world.water.vapor_in(grip.noose) - grip.noose.room))
}

test "a snug loop is carried gently past two clouds without pouring, and can then be wrung" {
  set_time_limit(5m)
  (radius, most_lost) = each((115.0, 30), (125.0, 0))
  (seed, frame_rate) = each((1, 60), (2, 20), (7, 30), (10, 50))
  var player = Player(seed: seed, frame_rate: frame_rate)
  player.move_to(0.6, 1068, 360)
  player.circle(point(1068, 245), radius, 1.3, 1.3 * 1.6)
  player.world.toggle_knot()
  player.move_to(8, 320, 100)
  player.wait(3)
  expect player.world.is_tied() and player.world.wrung <= most_lost

  player.world.toggle_knot()
  player.move_to(1, 1100, 300)
  player.wait(1)
  expect player.world.wrung > 100
}

test "a snug loop that's tied with over 30 drops too many gives a little, and loses fewer" {
  set_time_limit(2m)
  var player = Player(), radius = 116.0
  while excess_in(player.world) <= 30 {
    radius -= 1.0
    player = Player()
    player.move_to(0.6, 1068, 245.0 + radius)
    player.circle(point(1068, 245), radius, 1.3, 1.3 * 1.6)
  }

  player.world.toggle_knot()
  held = catches_in(player.world)
  player.move_to(3, 800, 100, now => expect_kept(held, now))
  expect 0 < player.world.wrung <= 30
}

test "on any gentle carry, a loop that wasn't pulled loses no drop that fitted when it was tied" {
  set_time_limit(5m)
  var rng = random.new(each(0..20))
  radius = 110.0 + 50.0 * rng.float()
  var player = tied_anywhere(edit rng, radius)
  (held, wrung, excess) = (catches_in(player.world), player.world.wrung, excess_in(player.world))
  while player.world.time < 15.0 {
    goal = point(rng.float(), rng.float()) * player.window
    speed = if rng.chance(0.5) { 150.0 } else { 80.0 }
    player.head_for(goal, speed, now => expect_kept(held, now))
    if rng.chance(0.2) { player.resize(800, 800) }
  }

  expect player.world.wrung - wrung <= excess
}

test "a towed loop catches the puffs that it sweeps up, and rains as it goes once it's too small" {
  var player = tied_after(1.3)
  player.move_to(1.5, 1000, 120)
  player.wait(1)
  expect player.world.grips[0].caught.size > 14 and player.world.wrung == 0

  player.move_to(0.6, 100, 300)
  player.wait(0.5)
  expect player.world.is_tied() and player.world.wrung > 0
}

test "a loop that was pulled tight sweeps up what it meets and rains, however gently it's carried" {
  set_time_limit(2m)
  var player = Player(frame_rate: 50)
  is_doubled = each(false, true)
  player.circle_top_cloud(if is_doubled { 2.2 } else { 1.1 })
  if not is_doubled { player.move_to(0.6, 60, 300) }
  player.wait(each(0.3, 4.0))
  expect player.world.wrung > 0
  player.world.toggle_knot()
  player.move_to(4, 640, 100)
  wrung = player.world.wrung
  player.move_to(4, 1100, 100)
  expect player.world.is_tied() and player.world.wrung > wrung + 50
}
