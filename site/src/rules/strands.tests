import ./plane { distance, point }

type Spot = (u8, u8)

fn point_at(spot: Spot) -> Point { point(F64(spot.0), F64(spot.1)) }

test "strands cross where their two equations are solved in whole numbers" (
  a: Spot,
  b: Spot,
  c: Spot,
  d: Spot,
) {
  (ux, uy) = (Int(b.0) - Int(a.0), Int(b.1) - Int(a.1))
  (vx, vy) = (Int(d.0) - Int(c.0), Int(d.1) - Int(c.1))
  (wx, wy) = (Int(c.0) - Int(a.0), Int(c.1) - Int(a.1))
  found = crossing(point_at(a), point_at(b), point_at(c), point_at(d))

  // By Cramer's rule, the lines meet at these shares of the way along each strand.
  whole = ux * vy - uy * vx
  if whole == 0 {
    expect found is none
    return
  }

  shares = [F64(wx * vy - wy * vx) / F64(whole), F64(wx * uy - wy * ux) / F64(whole)]
  if shares.all(share => 0.0 < share < 1.0) { expect found is not none }
  if shares.any(share => share < 0.0 or share > 1.0) { expect found is none }
  if found is some(at) {
    expect distance(at, point_at(c).mix(point_at(d), shares[1])) < 1e-6
  }
}

test "a line through a joint crosses just one of the two strands that meet there" {
  (from, to) = each((point(-9, 0), point(9, 0)), (point(9, 0), point(-9, 0)))
  joints = each([point(1, -5), point(2, 0), point(4, 5)], [point(4, 5), point(2, 0), point(1, -5)])
  found = [crossing(from, to, joints[0], joints[1]), crossing(from, to, joints[1], joints[2])]
  expect found.count(at => at is not none) == 1
}
