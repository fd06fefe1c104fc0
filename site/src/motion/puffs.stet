// How a puff moves and looks, when it's free and when it's caught. Nothing here can change its
// water.
import math { tau }
import ../rules/grips { Grip }
import ../rules/plane { Point, at_most, direction, distance, origin, point }
import ../rules/water { Form, Puff }
import ./dragon { Dragon }
import ./easing { approach, ramp }
import ./sky { Sky }
import ./spine

pub fn radius_for(drops: Int) -> F64 { F64(drops).sqrt() * 8.0 }

// A free puff drifts home, and is stirred by the dragon as that goes by.
pub fn drift(
  puff: Puff,
  others: [Puff],
  dragon: Dragon,
  sky: Sky,
  time: F64,
  seconds: F64,
) -> Form {
  var form = puff.form
  to_home = sky.home(form.home, time) - form.position

  // The pull is stronger up and down than sideways, which makes a cloud wider than it's tall.
  pull = point(to_home.x * 0.35, to_home.y * 1.1)
  homing = at_most(pull, 70)
  eddy = direction(time * (0.4 + form.quirk * 0.5) + form.quirk * tau) * 14.0
  push = homing + eddy + jostling(form, others) + slipstream(form.position, dragon)
  move(edit form, push, 1.8, seconds)

  approach(edit form.radius, radius_for(puff.drops), seconds, 0.3)
  approach(edit form.gloom, 0, seconds, 1.6)
  approach(edit form.pressure, 0, seconds, 0.1)
  form.bulge *= 1.0 - easing.share(seconds, 0.5)
  if to_home.y > -130.0 { form.haze = max(0.0, form.haze - seconds * 0.45) }
  form
}

// A caught puff is herded by the body. `fullness` is 1 when the vapor just fits in the loop.
pub fn gather(puff: Puff, others: [Puff], grip: Grip, fullness: F64, seconds: F64) -> Form {
  var form = puff.form
  outward = form.position - grip.noose.center()
  huddle = outward * (-16.0 * ramp(fullness, 0.35, 2))
  sweep = sweeping(form, others, grip, fullness)
  move(
    edit form,
    huddle + sweep + herding(form, grip.noose.corners) + jostling(form, others) * 1.6,
    9,
    seconds,
  )

  squeezed = ramp(fullness, 0.7, 1.3)
  approach(edit form.radius, radius_for(puff.drops), seconds, 0.3)
  approach(edit form.gloom, ramp(fullness, 0.6, 1.15), seconds, 0.25)
  approach(edit form.pressure, squeezed, seconds, 0.15)
  form.bulge = form.bulge.mix(at_most(outward * 1.5, 46) * squeezed, easing.share(seconds, 0.15))
  form.haze = max(0.0, form.haze - seconds * squeezed * 4.0)
  form
}

// Each cloud moves as a whole to the middle of its loop, so that two have met by the time that it's
// full. This is weaker than `herding`, or a cloud in a bent loop would cut across the body.
fn sweeping(form: Form, puffs: [Puff], grip: Grip, fullness: F64) -> Point {
  cloud = grip.caught.filter(index => puffs[index].form.home == form.home)
  to_center = grip.noose.center() - plane.middle(cloud.map(index => puffs[index].form.position))
  at_most(to_center * (36.0 * ramp(fullness, 0.25, 0.7)), 4000)
}

fn move(edit form: Form, push: Point, drag: F64, seconds: F64) {
  form.velocity += (push - form.velocity * drag) * seconds
  form.position += form.velocity * seconds
}

// Puffs may overlap a good deal before they push each other apart.
fn jostling(form: Form, others: [Puff]) -> Point {
  var push = origin
  for other in others {
    away = form.position - other.form.position
    overlap = (form.radius + other.form.radius) * 0.66 - away.length()
    if overlap > 0.0 { push += away.normalize_or_zero() * (overlap * 9.0) }
  }

  push
}

// The push from the nearest part of the body.
fn herding(form: Form, corners: [Point]) -> Point {
  nearest = corners.min_by(corner => distance(corner, form.position)) else return origin
  away = form.position - nearest
  away.normalize_or_zero() * (max(0.0, 12.0 + form.radius * 0.6 - away.length()) * 160.0)
}

// The air that the head drags along.
fn slipstream(spot: Point, dragon: Dragon) -> Point {
  nearness = ramp(distance(spot, dragon.snout()), 90, 20)
  spine.tangent(dragon.joints, 0) * (-nearness * min(dragon.speed, 900.0) * 0.7)
}
