// These watch a load swing, meet the window's sides, and settle on the river.
import random
import ../rules/plane { Point, distance, point }
import ./player { Player, tied_after, tied_anywhere }
import ./wake { Wake }

fn cloud_of(player: Player) -> Point {
  (player.world.load() else panic("it isn't tied")).cloud / player.scale()
}

// Lowers the pearl to `y`, and waits. The mark stays under `fastest` pixels a second, the load
// doesn't jump, and its coils throw no spray.
fn lower(edit player: Player, seconds: F64, y: F64, fastest: F64) {
  frame = 1.0 / F64(player.frame_rate)
  var wake = Wake(player.world), mark = player.marks()[0], lowest = 0.0
  for time in [seconds, 3.0] {
    player.move_to(time, player.at.x, y, now => {
      load = now.world.load() else panic("the knot has come undone")
      expect (now.marks()[0] - mark).abs() <= fastest * frame and load.cloud.y > lowest - 70.0
      (mark, lowest) = (now.marks()[0], max(lowest, load.cloud.y))
      for breach in wake.follow(now.world, frame).breaches {
        expect breach.force == 0.0 or not (load.first <= breach.joint <= load.last)
      }
    })
  }

  expect distance(player.world.dragon.snout(), player.world.pearl) < 31.0
}

test "the load lags behind the head, swings past it, and comes to hang below it" {
  var player = tied_after(1.3)
  player.move_to(0.5, 500, 100)
  player.wait(4)
  player.move_to(0.5, 800, 100)
  expect cloud_of(player).x < 720.0

  var farthest = 0.0
  for _ in 0..50 {
    player.wait(0.1)
    farthest = max(farthest, cloud_of(player).x)
  }

  expect farthest > 830.0 and cloud_of(player).x.is_near(800, 10) and cloud_of(player).y > 300.0
}

test "a head that's led under its load doesn't wedge it in a corner" {
  var player = tied_after(1.3)
  player.resize(390, 800)
  for (x, y) in [(200.0, 780.0), (100.0, 500.0), (60.0, 60.0)] { player.move_to(0.3, x, y) }
  player.wait(4)
  expect cloud_of(player).y > 150.0
}

test "a puff that's swept up against the side of the window doesn't fling the load" {
  var player = tied_after(1.3, frame_rate: 50)
  player.resize(390, 800)
  player.move_to(3, 70, 120)
  for _ in 0..20 {
    player.wait(0.2)
    expect cloud_of(player).x < 130.0
  }
}

test "a load that's lowered to the river settles on it and eases aside, with no splash" {
  set_time_limit(5m)
  var player = Player(seed: each(1, 2), frame_rate: each(20, 60, 144))
  player.move_to(0.4, 650, 370)
  player.circle(point(650, 210), 160, 1.3, 2.1)
  player.world.toggle_knot()
  player.move_to(3, 800, 200)
  player.wait(6)
  player.news.clear()
  lower(edit player, 5, 500, 180)
  expect player.news.is_empty() and (player.marks()[0] - 800.0).abs() > 200.0
}

test "wherever a load is lowered slowly, in any window, it goes little faster than the pearl" {
  set_time_limit(5m)
  var rng = random.new(each(0..20))
  radius = 140.0 + 50.0 * rng.float()
  var player = tied_anywhere(edit rng, radius)
  player.move_to(3, player.window.x * [0.5, rng.float(), rng.float()][rng.below(3)], 20)
  player.wait(4)

  // It's brought quickly to just above the river, or a tall window would take too long.
  clear = (player.world.surface() - 650.0) / player.scale()
  player.move_to(2, player.at.x, max(20.0, clear))
  player.wait(1)
  (speed, depth) = ((60.0 + 60.0 * rng.float()) / player.scale(), player.window.y * 0.75)
  lower(edit player, (depth - player.at.y) / speed, depth, 3.0 * speed)
}

test "a head that's left far above its pearl by a resize doesn't wait long for the load" {
  var player = tied_after(1.3, frame_rate: 50)
  player.resize(390, 800)
  player.move_to(1, 195, 480)
  player.wait(4)
  player.resize(844, 390)
  player.wait(3)
  expect distance(player.world.dragon.snout(), player.world.pearl) < 31.0
}
