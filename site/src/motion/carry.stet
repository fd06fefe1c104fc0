// Whether a carry is gentle, and all the difference that makes. A gentle one keeps its load from
// spilling, and a rough one sweeps up cloud and rains. `fullness` is 1 when a loop's vapor just
// fits.
import ../rules/grips { Grip }
import ../rules/plane { Point, distance }
import ../rules/water { Water }
import ./easing { ramp }

// A carry can be gentle while the pearl is slower than this.
const gentle_speed = 450.0

// A head that's this far from its loop has pulled away, since a tied neck is never so long.
const pulled_away = 230.0

const nearly_full = 0.95
const quite_full = 0.98

pub type Carry = gentle | rough

// `is_tight` says whether the loops had been pulled tight when they were tied.
pub fn Carry.of(pearl_speed: F64, is_tight: Bool) -> Carry {
  if pearl_speed < gentle_speed and not is_tight { :gentle } else { :rough }
}

// Being full isn't enough, since a snug circle does that with no pull.
pub fn is_pulled_tight(grip: Grip, water: Water, snout: Point) -> Bool {
  is_away = grip.noose.corners.all(corner => distance(corner, snout) > pulled_away)
  water.fullness(grip.noose) >= quite_full and (is_away or grip.coils > 1)
}

// How firmly a loop nudges free puffs aside, from 0 to 1. One with room to spare takes them in. On
// a rough carry, so does one that's quite full.
pub fn Carry.firmness(self, fullness: F64) -> F64 {
  firmness = ramp(fullness, 0.55, 0.75)
  match self {
    :gentle => firmness
    :rough => firmness * ramp(fullness, quite_full, nearly_full)
  }
}

// Whether a loop puts out a puff that has got past its nudge, and made it this full.
pub fn Carry.refuses_puff(self, fullness: F64) -> Bool {
  self == :gentle and fullness > nearly_full
}

// Whether a loop swells to fit its vapor.
pub fn Carry.swells(self, fullness: F64) -> Bool { self == :gentle and fullness > quite_full }
