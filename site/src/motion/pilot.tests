import ./sky { Sky }

test "the pilot wrings rain from every cloud that it visits, in any window" {
  set_time_limit(120s)
  (width, height) = each((1280, 800), (390, 800), (844, 390), (700, 700))
  var world = World(Sky.for_window(width, height), 3), pilot = Pilot()
  for round in 0..6 {
    (before, start) = (world.wrung, world.time)
    home = world.sky.home(pilot.target, world.time)
    cloud = world.water.puffs.filter(puff => distance(puff.form.position, home) < 150.0)
    expect cloud.size >= 4
    while pilot.round == round {
      world.advance(0.02, pilot.fly(world, 0.02))
      expect world.time < start + 15.0
    }

    expect world.wrung > before + cloud.sum(puff => puff.drops) / 4
  }
}

fn wrung_in_first_round(frames_a_second: F64) -> F64 {
  var world = World(Sky.for_window(1280, 800), 3), pilot = Pilot()
  seconds = 1.0 / frames_a_second
  while pilot.round == 0 { world.advance(seconds, pilot.fly(world, seconds)) }
  F64(world.wrung)
}

test "a slow screen and a fast one get about the same rain" {
  expect wrung_in_first_round(each(24.0, 144.0)).is_near(wrung_in_first_round(60), 15)
}
