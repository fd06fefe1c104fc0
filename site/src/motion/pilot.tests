import ./sky { Sky }

test "the pilot wrings rain from every cloud that it visits, in any window" {
  set_time_limit(120s)
  (width, height) = each((1280, 800), (390, 800), (844, 390), (700, 700))
  var world = World(Sky.for_window(width, height), 3), pilot = Pilot()
  for round in 0..6 {
    (before, start) = (world.wrung, world.time)
    home = world.sky.home(pilot.target, world.time)
    cloud = world.water.puffs.filter(puff => distance(puff.form.position, home) < 150.0)
    expect cloud.size >= 4
    while pilot.round == round {
      world.advance(0.02, pilot.fly(world, 0.02))
      expect world.time < start + 15.0
    }

    expect world.wrung > before + cloud.sum(puff => puff.drops) / 4
  }
}
