type Pixels = Int where 320 <= it <= 2560

// Where a cloud gathers, as shares of the window's width and height.
fn place_in(width: Int, height: Int, cloud: Int) -> Point {
  sky = Sky.for_window(width, height)
  sky.home(cloud, 0) / sky.at(1, 1)
}

// A resize keeps each puff's place in the picture, and it then has to drift the rest of the way.
test "a cloud gathers in the same part of the picture in any two windows" (
  one: (Pixels, Pixels),
  other: (Pixels, Pixels),
) {
  for cloud in 0..cloud_count {
    move = place_in(one.0, one.1, cloud) - place_in(other.0, other.1, cloud)
    expect move.x.abs() < 0.25 and move.y.abs() < 0.25
  }
}
