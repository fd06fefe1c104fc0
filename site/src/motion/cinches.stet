// How far each loop can be drawn in. One that holds cloud tightens until the vapor pushes back, and
// an empty one pulls through.
import math { pi }
import ../rules/grips { Grip }
import ../rules/loops { Loop, area_per_drop }
import ../rules/squeeze { Coils }
import ../rules/water { Water, total_drops }
import ./dragon { Cinch, joint_count }
import ./oval { Oval }

// Each coil can press vapor into this many times less room than it needs.
const strength = 2.4

// The grips come first, since a joint that's in several cinches obeys the first.
pub fn find(loops: [Loop], grips: [Grip], water: Water) -> List<Cinch> {
  grips.map(grip => around(grip, loops, water)) + loops.map(through)
}

fn through(noose: Loop) -> Cinch {
  Cinch {
    first: noose.first,
    last: noose.last,
    core: noose.last,
    center: noose.center(),
    radius: 1,
  }
}

// This takes in every coil around the grip, so that they tighten together. The grip's own loop
// stays the innermost.
fn around(grip: Grip, loops: [Loop], water: Water) -> Cinch {
  claim identical(result.radius, radius_around(water.vapor_in(grip.noose), grip.coils))

  var cinch = through(grip.noose)
  for noose in loops {
    if not noose.winds_around(cinch.center) { continue }
    cinch.first = min(cinch.first, noose.first)
    cinch.last = max(cinch.last, noose.last)
  }

  Cinch {
    ..cinch,
    radius: radius_around(water.vapor_in(grip.noose), grip.coils),
    shape: Oval.fitting(grip.noose.corners),
  }
}

fn radius_around(vapor: Int, coils: Coils) -> F64 {
  area = F64(vapor) * area_per_drop / (strength * F64(coils))
  max((area / pi).sqrt(), tightest_radius(coils))
}

// Around the same vapor, several coils can be drawn at least a quarter tighter than one.
pub proof fn more_coils_draw_tighter(vapor: Int, coils: Coils) {
  require 0 <= vapor <= total_drops and 2 <= coils <= joint_count

  claim radius_around(vapor, coils) <= 0.75 * radius_around(vapor, 1)
}

// Whether a grip holds clearly more than would fit in it at its tightest.
pub fn has_more_to_give(grip: Grip, water: Water) -> Bool {
  F64(water.vapor_in(grip.noose)) * area_per_drop > 1.15 * pi * tightest_radius(grip.coils).pow(2)
}

fn tightest_radius(coils: Coils) -> F64 {
  if coils == 1 { 62 } else { 41 }
}
