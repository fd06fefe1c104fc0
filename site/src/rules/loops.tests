import ./plane { direction, origin, point }
import ./shapes { circle, lasso }

expect find([]).is_empty()

test "a straight body has no loop, at any angle" (angle: u8) {
  expect find(List.filled_by(50, i => direction(F64(angle)) * F64(i) * 14.0)).is_empty()
}

test "a body that almost closes has no loop" { expect find(circle(origin, 100)).is_empty() }

test "a loop runs from the crossing around to the crossing" {
  body = [point(-50, 0), point(130, 0), point(130, 100), point(0, 100), point(0, -50)]
  [square] = find(body) else panic("expected one loop")
  expect (square.first, square.last) == (1, 3)
  expect square.corners == [point(0, 0), point(130, 0), point(130, 100), point(0, 100)]
  expect square.room == 100
  expect square.winds_around(point(45, 50))
  expect not square.winds_around(point(-10, -10))
}

test "a crossing that falls exactly on two joints makes one loop" {
  body = [point(-50, 0), origin, point(90, 0), point(90, 90), point(0, 90), origin, point(0, -50)]
  expect find(body).size == 1
}

test "a kink of only two joints is a loop too" {
  body = [point(-7, -4), point(4, 4), point(-4, 4), point(7, -4)]
  [kink] = find(body) else panic("expected one loop")
  expect kink.corners.size == 3 and kink.winds_around(point(0, 3))
}

test "a double coil is a tight loop inside one that goes around twice" {
  expect find(lasso(origin, 60, turns: 2)).map(found => found.turns_around(origin)) == [1, 2]
}

test "a loop has room for a drop that only partly fits" {
  (width, room) = each((0.0, 0), (1.0, 1), (129.0, 100), (130.0, 100), (131.0, 101))
  expect Loop(1, 3, [origin, point(width, 0), point(width, 100), point(0, 100)]).room == room
}
