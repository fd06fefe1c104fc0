import ./player { Player }

// The breaches of each frame, as the pointer goes along a line and the head catches up.
fn breaches_to(edit player: Player, seconds: F64, x: F64, y: F64) -> List<Breach> {
  var wake = Wake(player.world), found = List<Breach>()
  for time in [seconds, 0.2] {
    player.move_to(time, x, y, now => {
      found.append(wake.follow(now.world, 1.0 / F64(now.frame_rate)).breaches)
    })
  }

  found
}

// The whole body is well clear of the river.
fn aloft(frame_rate: Int) -> Player {
  var player = Player(frame_rate: frame_rate)
  for x in [100.0, 1200.0, 200.0] { player.move_to(1, x, 80) }
  player
}

test "a plunge opens one breach, under the pearl, with more force the faster it is" {
  frame_rate = each(15, 60, 144)
  forces = [4.0, 1.0, 0.4][..].map(seconds => {
    var player = aloft(frame_rate)
    fresh = breaches_to(edit player, seconds * 1.2, 200, 799).filter(breach => breach.is_fresh)
    expect fresh.size == 1 and (fresh[0].x / player.scale()).is_near(200, 30)
    fresh[0].force
  })

  expect forces[0] == 0.0 and 0.2 < forces[1] < 0.5 and forces[2] > 0.9
}

test "a head that comes out opens a second breach" {
  var player = aloft(60)
  player.move_to(1, 200, 780)
  player.move_to(0.5, 500, 780)
  fresh = breaches_to(edit player, 0.3, 500, 500).filter(breach => breach.is_fresh)
  expect fresh.size == 1 and (fresh[0].x / player.scale()).is_near(500, 40)
  expect fresh[0].velocity.y < 0.0
}

test "a dragon in the river is idle soon after its pearl stops, though the hand trembles" {
  var player = aloft(60), wake = Wake(player.world)
  player.move_to(0.5, 200, 780, now => { _ = wake.follow(now.world, 1.0 / 60.0) })
  for frame in 1..=180 {
    player.step_to(point(200.0 + F64(frame % 3), 780))
    breaches = wake.follow(player.world, 1.0 / 60.0).breaches
    if frame < 85 { expect not breaches.is_empty() }
    if frame > 95 { expect breaches.is_empty() }
  }
}
