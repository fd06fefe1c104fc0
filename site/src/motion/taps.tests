import ../rules/plane { origin, point }

// The pearl is at the origin. The press goes out by `astray`, and comes back before it's let go.
fn is_tap(finger: Int?, from_pearl: F64, astray: F64, seconds: F64) -> Bool {
  start = Touch { spot: point(from_pearl, 0), finger, time: 7 }
  var tap = Tap.on(origin, start) else return false
  tap.follow(Touch { ..start, spot: point(from_pearl, astray) })
  tap.ends_at(Touch { ..start, time: 7.0 + seconds })
}

test "a finger taps only near the pearl, and a mouse may be a little ahead of it" {
  expect is_tap(1, 40, 0, 0.1) and not is_tap(1, 60, 0, 0.1)
  expect is_tap(none, 100, 0, 0.1) and not is_tap(none, 300, 0, 0.1)
}

test "a drag isn't a tap, even if it ends where it began" {
  finger: Int? = each(none, some(1))
  expect is_tap(finger, 0, 10, 2) and not is_tap(finger, 0, 20, 0.3)
  expect not is_tap(finger, 0, 50, 0.05)
}

test "a quick click counts while the mouse is still slowing down" {
  expect is_tap(none, 0, 35, 0.08) and not is_tap(1, 0, 35, 0.08)
}

test "another finger neither spoils a tap nor ends it" {
  first = Touch { spot: origin, finger: 1, time: 0 }
  var tap = Tap.on(origin, first) else panic("it's on the pearl")
  tap.follow(Touch { spot: point(300, 0), finger: 2, time: 0 })
  expect tap.ends_at(first) and not tap.ends_at(Touch { ..first, finger: 2 })
}
