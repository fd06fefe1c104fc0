import ../rules/plane { distance }
import ../rules/shapes { circle }

test "the oval that fits an ellipse is that ellipse, whichever way it lies" {
  axis = direction(each(0.0, 0.6, 1.5708, 2.5))
  rim = circle(origin, 1).map(spot => (spot * point(300, 100)).rotate(axis) + point(50, 70))
  oval = Oval.fitting(rim)
  expect distance(oval.center, point(50, 70)) < 0.001 and oval.axis.cross(axis).abs() < 0.001
  expect oval.length.is_near(300, 0.001) and oval.width.is_near(100, 0.001)
  expect rim.all(spot => oval.place_of(spot).length().is_near(1, 0.001))
}

test "a flat loop has an oval too" {
  oval = Oval.fitting(each([origin][..], [origin, point(30, 70), point(60, 140)][..]))
  expect oval.place_of(point(5, 5)).is_finite()
}
