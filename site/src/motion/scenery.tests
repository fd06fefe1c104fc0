import ./pilot { Pilot }
import ./sky { Sky }

test "a lotus opens at each mark, and the rainbow waits for the last" {
  (river, open) = each((679, 0), (680, 1), (1169, 7), (1170, 8))
  var scenery = Scenery()
  _ = scenery.flower(river, 10)
  expect scenery.blooms.count(bloom => bloom > 0.9) == open
  expect (scenery.rainbow > 0.1) == (open == 8)
}

test "a lotus is news only once, and closes when the river falls" {
  var scenery = Scenery()
  expect scenery.flower(700, 5) == [:bloom(0)]
  expect scenery.flower(710, 5).is_empty()
  expect scenery.flower(600, 20).is_empty()
  expect scenery.blooms[0] < 0.01
}

test "every drop that lands makes one splash, and only a double coil makes thunder" {
  var world = World(Sky.for_window(390, 800), 3), pilot = Pilot(), scenery = Scenery()
  var news = List<Happening>()
  for _ in 0..700 {
    world.advance(0.02, pilot.fly(world, 0.02))
    latest = scenery.follow(world, 0.02)
    if latest.has(:thunder) { expect world.grips.any(grip => grip.coils > 1) }
    news.append(latest)
  }

  expect news.has(:thunder)
  expect news.count(one => one is :splash(_)) == world.wrung - world.water.rain.size
  expect scenery.ripples.size < scenery.splashes / 2
}
