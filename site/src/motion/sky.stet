// The size and layout of the world. Its area is the same in any window, so that a loop takes the
// same share of the screen on a phone as on a desk.
import ../rules/plane { Point, point }
import ../rules/terraces { Reach, Terrace }
import ../rules/water { total_drops }

const area = 1440.0 * 900.0

pub const cloud_count = 5

// These are the places where clouds gather, as shares of the width and height. A cloud's two places
// are near each other, so that it hasn't far to drift when a phone is turned.
const wide_homes = [(0.16, 0.33), (0.34, 0.53), (0.5, 0.26), (0.67, 0.51), (0.85, 0.3)]
const tall_homes = [(0.29, 0.43), (0.32, 0.64), (0.3, 0.22), (0.71, 0.54), (0.7, 0.32)]

pub data Sky { width: F64, height: F64 }

pub fn Sky.for_window(width: Int, height: Int) -> Sky {
  aspect = F64(max(width, 1)) / F64(max(height, 1))
  Sky { width: (area * aspect).sqrt(), height: (area / aspect).sqrt() }
}

// The point that's at these shares of the width and height.
pub fn Sky.at(self, across: F64, down: F64) -> Point { point(across * @width, down * @height) }

pub fn Sky.percent_across(self, x: F64) -> F64 { 100.0 * x / @width }

pub fn Sky.x_of(self, terrace: Terrace) -> F64 { F64(terrace.middle) * @width / 100.0 }

pub fn Sky.terrace_reach(self) -> Reach { terraces.reach_in(@width, @height) }

pub fn Sky.nearest_to(self, spot: Point) -> Point {
  point(spot.x.clamp(0.0, @width), spot.y.clamp(0.0, @height))
}

// Where a cloud gathers. The wind carries the place slowly to and fro.
pub fn Sky.home(self, cloud: Int, time: F64) -> Point {
  (across, down) = if @width > @height { wide_homes[cloud] } else { tall_homes[cloud] }
  phase = F64(cloud) * 0.9
  @at(across, down)
    + point((time * 0.11 + phase).sin() * 36.0, (time * 0.17 + phase * 3.0).sin() * 10.0)
}

// The height of the river's surface, when it has this many drops.
pub fn Sky.surface(self, drops: F64) -> F64 { @height * (0.89 - 0.12 * drops / F64(total_drops)) }

// The far corner of the part of the sky that's above the river.
pub fn Sky.air(self, drops: F64) -> Point { point(@width, @surface(drops)) }

expect Sky.for_window(720, 450) == Sky { width: 1440, height: 900 }
