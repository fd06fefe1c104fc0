import ../rules/plane { direction, point }

test "joints are spaced evenly, past a repeated point and past the end of the track" {
  track = [0.0, 0.0, 3.0, 25.0][..].map(x => Joint { position: point(x, 5) })
  joints = thread(track, 5, 10)
  expect joints.size == 5
  for i, joint in joints {
    expect distance(joint.position, point(F64(i) * 10.0, 5)) < 0.001
  }
}

test "a body that slides around a circle doesn't cut its corners" {
  var joints = List.filled_by(100, i => Joint { position: direction(F64(-i) * 0.14) * 100.0 })
  for frame in 1..400 {
    joints.insert(0, Joint { position: direction(F64(frame) * 0.06) * 100.0 })
    joints = thread(joints, 100, 14)
  }

  expect joints.all(joint => joint.position.length().is_near(100, 3))
}
