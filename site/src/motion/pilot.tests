import ./sky { Sky }

// One frame of the dragon's own show.
pub fn show(edit pilot: Pilot, edit world: World, seconds: F64) {
  if pilot.reaches_for_knot(world) { world.toggle_knot() }
  world.advance(seconds, pilot.fly(world, seconds))
}

test "the pilot wrings rain from every cloud that it visits, in any window" {
  set_time_limit(120s)
  (width, height) = each((1280, 800), (390, 800), (844, 390), (700, 700))
  var world = World(Sky.for_window(width, height), 3), pilot = Pilot()
  for round in 0..6 {
    (before, start) = (world.wrung, world.time)
    home = world.sky.home(pilot.target, world.time)
    cloud = world.water.puffs.filter(puff => distance(puff.form.position, home) < 150.0)
    expect cloud.size >= 4
    while pilot.round == round {
      show(edit pilot, edit world, 0.02)
      expect world.time < start + 25.0
    }

    expect world.wrung > before + cloud.sum(puff => puff.drops) / 4
  }
}

// This is for a load of 280 drops, since it's chance whether a puff on the way is swept up.
fn wrung_in_first_round(frames_a_second: F64) -> F64 {
  var world = World(Sky.for_window(1280, 800), 3), pilot = Pilot()
  seconds = 1.0 / frames_a_second
  var load = 0
  while pilot.round == 0 {
    show(edit pilot, edit world, seconds)
    for grip in world.grips {
      load = max(load, world.wrung + world.water.vapor_in(grip.noose))
    }
  }

  280.0 * F64(world.wrung) / F64(load)
}

test "a slow screen and a fast one get about the same rain" {
  expect wrung_in_first_round(each(24.0, 144.0)).is_near(wrung_in_first_round(60), 15)
}

test "the pilot's first cloud is carried to a terrace, and it has a harvest within three minutes" {
  set_time_limit(5m)
  (width, height) = each((1280, 800), (390, 800), (844, 390))
  var world = World(Sky.for_window(width, height), each(1, 2)), pilot = Pilot()
  while not world.is_tied() and world.time < 10.0 { show(edit pilot, edit world, 0.02) }
  start = world.marks()[0]
  while pilot.round == 0 and world.time < 60.0 { show(edit pilot, edit world, 0.02) }
  left = world.bank.terraces[0]
  expect left.drops > 100 and start - world.sky.x_of(left) > 0.3 * world.sky.width

  while world.bank.harvests == 0 and world.time < 180.0 { show(edit pilot, edit world, 0.02) }
  expect world.bank.harvests == 1
}

test "the pilot goes on if someone unties its knot, or ties one for it" {
  var world = World(Sky.for_window(1280, 800), 1), pilot = Pilot()
  (steps, was_tied) = each((175, true), (350, false))
  for _ in 0..steps { show(edit pilot, edit world, 0.02) }
  world.toggle_knot()
  expect world.is_tied() != was_tied
  while pilot.round == 0 and world.time < 25.0 { show(edit pilot, edit world, 0.02) }
  expect pilot.round == 1 and not world.is_tied()
}
