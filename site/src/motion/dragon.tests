const frame = 1.0 / 60.0
const far_below = 100000.0

fn Dragon.follow(edit self, pearl: Point, frames: Int) {
  for _ in 0..frames { @advance(frame, pearl, [], far_below) }
}

fn Dragon.length(self) -> F64 {
  var total = 0.0
  for i in 1..joint_count {
    total += distance(@joints[i - 1].position, @joints[i].position)
  }

  total
}

const rest_length = 149.0 * 14.0

test "the dragon comes to rest at the pearl, wherever that is" {
  pearl = each(point(500, 0), point(-300, 0), point(0, 40), point(-10, -35))
  var dragon = Dragon(origin)
  dragon.follow(pearl, 120)
  expect distance(dragon.snout(), pearl) < reach + 1.0
  expect dragon.speed < 1.0
}

test "a hard pull stretches the body, and it springs back past its length before it settles" {
  var dragon = Dragon(origin)
  dragon.follow(point(1500, 0), 40)
  expect dragon.length() > rest_length * 1.03

  var shortest = rest_length
  for _ in 0..300 {
    dragon.follow(point(1500, 0), 1)
    shortest = min(shortest, dragon.length())
  }

  expect shortest < rest_length * 0.99
  expect dragon.length().is_near(rest_length, 5)
}

test "the body sags below the line that the head flew along" {
  var dragon = Dragon(origin)
  for step in 0..300 { dragon.follow(point(F64(step) * 8.0, 0), 1) }
  expect plane.middle(dragon.body()[80..]).y > 25.0
}

test "no shaking tears the body or bunches it up" (pearls: [(i8, i8); 6]) {
  var dragon = Dragon(origin)
  for (x, y) in pearls {
    for _ in 0..8 {
      dragon.advance(0.02, point(F64(x), F64(y)) * 5.0, [], far_below)
    }

    expect dragon.length().is_near(rest_length, rest_length * 0.12)
  }
}

test "a hovering dragon follows the slightest lead, and its tail doesn't jump as it wakes" {
  var dragon = Dragon(origin)
  dragon.follow(point(reach, 0), each(100, 130, 160, 190))
  for _ in 0..60 {
    tail = dragon.body()[joint_count - 1]
    dragon.follow(point(reach + 1.0, 0), 1)
    expect distance(dragon.body()[joint_count - 1], tail) < 5.0
  }

  expect dragon.snout().x.is_near(1, 0.1)
}
