import ./plane { origin, point }
import ./shapes { circle, lasso }

// The coils and the puffs of each grip.
fn catches(body: [Point], spots: [Point]) -> List<(Int, List<Int>)> {
  find(loops.find(body), spots).map(grip => (Int(grip.coils), grip.caught))
}

test "a loop catches the puffs inside it, and not one in the corner beside it" {
  expect catches(lasso(origin, 80), [point(10, 5), point(75, 75), point(-40, 0)]) == [(1, [0, 2])]
}

test "a body that surrounds a puff without crossing itself catches nothing" {
  expect catches(circle(origin, 80), [origin]).is_empty()
}

test "an empty loop is no grip" {
  expect catches(lasso(origin, 80), [point(300, 0)]).is_empty()
}

test "coils are counted, whichever way the body runs" {
  turns = each(1, 2, 3)
  body = lasso(origin, 60, turns: turns)
  expect catches(body, [origin]) == [(turns, [0])]
  expect catches(body.reversed(), [origin]) == [(turns, [0])]
}

test "a puff between two coils is held by one" {
  expect catches(lasso(origin, 60, turns: 2), [point(0, 80), origin]) == [(2, [1]), (1, [0])]
}

test "strands that weave make several loops, but only one coil" {
  turn = [point(-200, 0), point(90, 0), point(90, 100), point(0, 100)]
  weave = [point(0, -20), point(-50, 20), point(-100, -20)]
  body = turn[..] + weave[..]
  expect loops.find(body).size == 3
  expect catches(body, [point(45, 50)]) == [(1, [0])]
}

test "in any tangle, each puff that a loop winds around is caught exactly once" (
  joints: List<(u8, u8)>,
) {
  body = joints.map(((x, y)) => point(F64(x), F64(y)))
  spots = List.filled_by(25, i => point(F64(i % 5) * 50.0 + 0.5, F64(i / 5) * 50.0 + 0.3))
  caught = catches(body, spots).flat_map(((_, puffs)) => puffs)
  found = loops.find(body)
  for index, spot in spots {
    expect caught.count(other => other == index)
      == Int(found.any(noose => noose.winds_around(spot)))
  }
}
