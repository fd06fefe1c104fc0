import math { pi, tau }
import ./plane { origin, point, turn_between }
import ./shapes { circle }

// Two triangles that meet at (100, 50), and run in opposite directions.
const figure_of_eight = [point(0, 0), point(200, 100), point(200, 0), point(0, 100)]

expect winding([], origin) == 0
expect enclosed_area([]) == 0.0

test "each turn counts, in either direction, and only inside" {
  turns = each(-2, -1, 1, 2, 3)
  corners = circle(origin, 50, turns: turns)
  expect winding(corners, origin) == turns
  expect winding(corners, point(45, 45)) == 0
  expect winding(corners, point(-60, 0)) == 0
}

test "a coil has the area of one turn, however many it makes" {
  area = enclosed_area(circle(point(7, -13), 100, turns: each(-1, 1, 2)))
  expect area.is_near(pi * 100.0 * 100.0, 300.0)
}

test "the halves of a figure of eight add up, and don't cancel" {
  expect winding(figure_of_eight, point(20, 50)) == 1
  expect winding(figure_of_eight, point(180, 50)) == -1
  expect winding(figure_of_eight, point(100, 20)) == 0
  expect enclosed_area(figure_of_eight).is_near(10000.0, 50.0)
}

test "winding matches the turns of someone who watches the outline go by" (
  pairs: List<(u8, u8)>,
  x: u8,
  y: u8,
) {
  corners = pairs.map(((a, b)) => point(F64(a), F64(b)))

  // No line between whole numbers passes through this spot, so the answer is never in doubt.
  spot = point(F64(x) + 0.5, F64(y) + 0.0001)
  var angle = 0.0
  for i, corner in corners {
    angle += turn_between(corner - spot, corners[(i + 1) % corners.size] - spot)
  }

  expect F64(winding(corners, spot)).is_near(angle / tau, 0.001)
}

test "the area of a tangle matches a count of the squares that it winds around" {
  tangle = List.filled_by(60, i => {
    angle = F64(i) * tau / 60.0
    point((3.0 * angle).sin() * 90.0, (2.0 * angle + 0.4).sin() * 70.0)
  })

  var squares = 0
  for x in -100..100 {
    for y in -100..100 {
      if winding(tangle, point(F64(x), F64(y))) != 0 { squares += 1 }
    }
  }

  expect enclosed_area(tangle).is_near(F64(squares), F64(squares) * 0.02)
}

test "the area of any triangle is right to within one strip, once or twice around" (
  spots: [(i8, i8); 3],
) {
  corners = spots[..].map(((x, y)) => point(F64(x) * 3.1, F64(y) * 3.1))
  [a, b, c] = corners else panic("expected three corners")
  exact = (b - a).cross(c - a).abs() / 2.0
  strip = (max(a.x, max(b.x, c.x)) - min(a.x, min(b.x, c.x))) * 4.0
  expect enclosed_area(corners).is_near(exact, strip + 1e-6)
  expect enclosed_area(corners + corners).is_near(enclosed_area(corners), 1e-6)
}
