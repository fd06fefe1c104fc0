// How far each loop can be drawn in. One that holds cloud tightens until the vapor pushes back, and
// an empty one pulls through.
import math { pi }
import ../rules/grips { Grip }
import ../rules/loops { Loop, area_per_drop }
import ../rules/water { Water }
import ./dragon { Cinch }

// Each coil can press vapor into this many times less room than it needs.
const strength = 2.4

// The grips come first, since a joint that's in several cinches obeys the first.
pub fn find(loops: [Loop], grips: [Grip], water: Water) -> List<Cinch> {
  grips.map(grip => around(grip, loops, water)) + loops.map(through)
}

fn through(noose: Loop) -> Cinch {
  Cinch { first: noose.first, last: noose.last, center: noose.center(), radius: 1 }
}

// This takes in every coil around the grip, so that they tighten together.
fn around(grip: Grip, loops: [Loop], water: Water) -> Cinch {
  var cinch = through(grip.noose)
  for noose in loops {
    if not noose.winds_around(cinch.center) { continue }
    cinch.first = min(cinch.first, noose.first)
    cinch.last = max(cinch.last, noose.last)
  }

  area = vapor_area(grip, water) / (strength * F64(grip.coils))
  Cinch { ..cinch, radius: max((area / pi).sqrt(), tightest_radius(grip)) }
}

// Whether a grip holds clearly more than would fit in it at its tightest.
pub fn has_more_to_give(grip: Grip, water: Water) -> Bool {
  vapor_area(grip, water) > 1.15 * pi * tightest_radius(grip).pow(2)
}

fn vapor_area(grip: Grip, water: Water) -> F64 { F64(water.vapor_in(grip.noose)) * area_per_drop }

fn tightest_radius(grip: Grip) -> F64 {
  if grip.coils == 1 { 62 } else { 41 }
}
