import ../rules/plane { origin }

// How far a fin swings in three seconds, on a dragon that stays as it is.
fn swing_of(dragon: Dragon) -> F64 {
  angles = List.filled_by(300, tick => Flutter(dragon, F64(tick) / 100.0).angle(0))
  (angles.max() else panic("no angles")) - (angles.min() else panic("no angles"))
}

test "the fins flutter at rest, and twice as far at speed" {
  var dragon = Dragon(origin)
  at_rest = swing_of(dragon)
  expect at_rest > 0.3
  for _ in 0..25 { dragon.advance(0.02, point(2000, 0), [], 1000) }
  expect swing_of(dragon) > 2.0 * at_rest
}
