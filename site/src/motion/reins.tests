import ../rules/plane { distance, point }
import ./sky { Sky }

fn Reins.leads_to(edit self, x: F64, y: F64) -> Bool {
  world = World(Sky { width: 1000, height: 500 }, 1)
  distance(@lead(world, 1), point(x, y)) < 0.01
}

test "a moving mouse leaves the pilot alone, until it's pressed" {
  var reins = Reins()
  reins.toggle_pilot()
  reins.move(0.1, 0.1, none)
  expect reins.is_piloted()
  reins.press(0.1, 0.1, none)
  reins.lift(none)
  reins.move(0.3, 0.2, none)
  expect reins.leads_to(300, 100)
}

test "a second finger is ignored until the first lifts" {
  var reins = Reins()
  reins.press(0.1, 0.1, 7)
  reins.press(0.9, 0.9, 8)
  reins.lift(9)
  reins.move(0.8, 0.8, 8)
  expect reins.leads_to(100, 50)
  reins.lift(7)
  reins.move(0.8, 0.8, 8)
  expect reins.leads_to(800, 400)
}

test "the arrows alone can wring a cloud" {
  var reins = Reins(), world = World(Sky.for_window(1440, 900), 1)
  for (arrow, steps) in [(Arrow.right, 26), (:up, 24), (:left, 28), (:down, 30), (:right, 60)] {
    reins.hold(arrow)
    for _ in 0..steps { world.advance(0.02, reins.lead(world, 0.02)) }
    reins.release(arrow)
  }

  expect world.wrung > 0
}

test "the pearl coasts to a stop when the keys are let go" {
  var reins = Reins(), world = World(Sky.for_window(1440, 900), 1)
  reins.hold(:left)
  expect reins.lead(world, 0.1).x < world.pearl.x - 10.0
  reins.release_all()
  expect distance(reins.lead(world, 3), world.pearl) < 0.01
}
