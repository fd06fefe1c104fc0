// These try the limit on a load's width. The player checks on each frame, and after each resize,
// that tied cloud is in the air.
import random
import ../rules/plane { distance, point }
import ./advice { Advice }
import ./catches { catches_in, expect_kept }
import ./player { Player, around_both }
import ./sky { Sky, cloud_count }
import ./world { World }

// Whether two caught puffs are further apart than README.md allows in a sky of that shape.
fn is_past_limit(world: World, sky: Sky) -> Bool {
  spots = world.grips.flat_map(grip => grip.caught.map(index => world.water.spots()[index]))
  limit = min(sky.width, sky.height * world.surface() / world.sky.height) - 20.0
  spots.any(one => spots.any(other => distance(one, other) > limit))
}

fn any_window(edit rng: random.Rng) -> (Int, Int) {
  if rng.chance(0.2) { return [(2400, 200), (200, 1600)][rng.below(2)] }
  (320 + rng.below(1300), 300 + rng.below(700))
}

test "two neighbors are tied and carried, in a short window and on a phone that's turned" {
  set_time_limit(2m)
  (width, height) = each((1366, 650), (844, 390))
  (sky, first) = (Sky.for_window(width, height), each(0, 2))
  pixel = F64(width) / sky.width
  (one, other) = (sky.home(first, 6) * pixel, sky.home(first + 1, 6) * pixel)
  var player = around_both(2, (width, height), one, other, 131.0 * pixel)
  held = catches_in(player.world)
  player.move_to(3, 0.6 * F64(width), 0.15 * F64(height), now => expect_kept(held, now))
  player.resize(height, width)
  player.wait(4, now => expect_kept(held, now))
  expect distance(player.world.dragon.snout(), player.world.pearl) < 31.0
}

test "two clouds that are far apart aren't carried out of the window" {
  set_time_limit(2m)
  var player = around_both(each(1, 2), (1366, 650), point(234, 221), point(1134, 189), 108)
  player.move_to(1.5, 683, 98)
  expect not player.world.is_tied() and Advice.of(player.world) == :too_wide
  player.wait(10)
}

test "turning a phone doesn't take two clouds that are far apart off the screen" {
  set_time_limit(2m)
  var player = around_both(each(1, 2), (844, 390), point(145, 132), point(701, 114), 66)
  player.resize(390, 844)
  expect not player.world.is_tied() and Advice.of(player.world) == :too_wide
  player.wait(5)
  expect distance(player.world.dragon.snout(), player.world.pearl) < 31.0
}

test "any number of loops are carried in the air in any window, unless they're too wide to tie" {
  set_time_limit(5m)
  var rng = random.new(each(0..40))
  var player = Player(seed: rng.below(1000), frame_rate: [20, 50][rng.below(2)])
  (width, height) = any_window(edit rng)
  player.resize(width, height)
  (radius, spin) = (130.0 / player.scale(), if rng.chance(0.5) { 1.0 } else { -1.0 })
  for done in 0..12 {
    if done >= 2 and player.world.grips.size >= 2 { break }
    center = player.home_of(rng.below(cloud_count), player.world.time)
    player.move_to(0.5, center.x, center.y + radius)
    player.circle(center, radius, 1.1 * spin, 1)
  }

  player.world.toggle_knot()
  var fits = not player.world.grips.is_empty() and not is_past_limit(player.world, player.world.sky)
  for _ in 0..4 {
    goal = point(rng.float(), rng.float()) * player.window
    player.move_to(0.2 + 1.3 * rng.float(), goal.x, goal.y, now => {
      fits = fits and not is_past_limit(now.world, now.world.sky)
      expect now.world.is_tied() == fits
    })

    (across, down) = any_window(edit rng)
    fits = fits and not is_past_limit(player.world, Sky.for_window(across, down))
    player.resize(across, down)
    expect player.world.is_tied() == fits
  }
}
