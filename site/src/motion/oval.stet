// The oval that best fits a loop, which says which way the loop is long and by how much.
import ../rules/plane { Point, angle_of, direction, origin, point }

// `axis` points along it. `length` and `width` are measured from its center.
pub data Oval { center: Point, axis: Point, length: F64, width: F64 }

pub fn Oval.fitting(corners: [Point]) -> Oval {
  center = plane.middle(corners)
  var size = 0.0, lean = origin
  for corner in corners {
    spoke = corner - center
    size += spoke.length_squared() / F64(corners.size)

    // With their angles doubled, the spokes to the two ends add up and don't cancel out.
    lean += spoke.rotate(spoke) / F64(corners.size)
  }

  // Even a loop that's flat is given some width, since `place_of` divides by it.
  Oval {
    center,
    axis: direction(angle_of(lean) / 2.0),
    length: max(size + lean.length(), 1.0).sqrt(),
    width: max(size - lean.length(), 1.0).sqrt(),
  }
}

// Where a spot is along the oval and across it, on a scale that puts the rim 1 from the center.
pub fn Oval.place_of(self, spot: Point) -> Point {
  spoke = spot - @center
  point(spoke.dot(@axis) / @length, @axis.cross(spoke) / @width)
}
