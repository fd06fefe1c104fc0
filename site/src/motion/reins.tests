import ../rules/plane { distance, point }
import ./sky { Sky }

fn Reins.leads_to(edit self, x: F64, y: F64) -> Bool {
  world = World(Sky { width: 1000, height: 500 }, 1)
  distance(@lead(world, 1), point(x, y)) < 0.01
}

test "a moving mouse leaves the pilot alone, until it's pressed" {
  var reins = Reins()
  reins.toggle_pilot()
  reins.move(0.1, 0.1, none)
  expect reins.is_piloted()
  reins.press(0.1, 0.1, none)
  reins.lift(none)
  reins.move(0.3, 0.2, none)
  expect reins.leads_to(300, 100)
}

test "a second finger is ignored until the first lifts" {
  var reins = Reins()
  reins.press(0.1, 0.1, 7)
  reins.press(0.9, 0.9, 8)
  reins.lift(9)
  reins.move(0.8, 0.8, 8)
  expect reins.leads_to(100, 50)
  reins.lift(7)
  reins.move(0.8, 0.8, 8)
  expect reins.leads_to(800, 400)
}
