import ./pilot { Pilot, show }
import ./sky { Sky }

test "a lotus opens at each mark, and the rainbow waits for the last" {
  (river, open) = each((679, 0), (680, 1), (1169, 7), (1170, 8))
  var scenery = Scenery()
  _ = scenery.flower(river, 10)
  expect scenery.blooms.count(bloom => bloom > 0.9) == open
  expect (scenery.rainbow > 0.1) == (open == 8)
}

test "a lotus is news only once, and closes when the river falls" {
  var scenery = Scenery()
  expect scenery.flower(700, 5) == [:bloom(0)]
  expect scenery.flower(710, 5).is_empty()
  expect scenery.flower(600, 20).is_empty()
  expect scenery.blooms[0] < 0.01
}

test "every drop that lands is news once, and only a double coil makes thunder" {
  var world = World(Sky.for_window(390, 800), 3), pilot = Pilot(), scenery = Scenery()
  var news = List<Happening>()
  for _ in 0..1200 {
    show(edit pilot, edit world, 0.02)
    latest = scenery.follow(world, 0.02)
    if latest.has(:thunder) { expect world.grips.any(grip => grip.coils > 1) }
    news.append(latest)
  }

  expect news.has(:thunder)
  expect news.count(one => one is :landing(_)) == world.wrung - world.water.rain.size
  expect scenery.ripples.size < scenery.landings / 2
}

test "in any window, each carp tops its leap in view, near the shower and clear of its rain" {
  set_time_limit(2m)
  (width, height) = each((1280, 800), (390, 800), (844, 390), (700, 700))
  var world = World(Sky.for_window(width, height), each(1, 2)), pilot = Pilot(), scenery = Scenery()
  var leaps = 0
  for _ in 0..1500 {
    show(edit pilot, edit world, 0.02)
    _ = scenery.follow(world, 0.02)
    for leap in scenery.leaps {
      if leap.start == world.time {
        // A cloud that rains as it's towed makes a wide shower, which may reach far from a landing.
        shower = world.landed + world.water.rain
        expect shower.any(drop => (drop.position.x - leap.x).abs() < 400.0)
        leaps += 1
      }

      // For a third of its leap it's within 25 of the top. It's 44 long, and a drop is 20.
      if (world.time - leap.start - leap_life / 2.0).abs() > leap_life / 6.0 { continue }
      expect 47.0 < leap.x < world.sky.width - 47.0
      expect not world.water.rain.any(drop => {
        (drop.position.x - leap.x).abs() < 55.0 and drop.position.y > world.surface() - 110.0
      })
    }
  }

  expect leaps >= 5
}
