// Keeps a tied load's puffs in its loops, and out of them any others that can't come along.
import math { tau }
import ../rules/loops { Loop }
import ../rules/plane { Point, direction, distance, origin }
import ../rules/water { Form, Puff, Water }
import ./carry { Carry }
import ./easing { ramp }
import ./load { Load, is_too_wide }
import ./puffs

// The firmest nudge moves a puff this fast, which is too slow for a load that's swung hard.
const nudge_speed = 800.0

// Nothing slips through a tied coil. So this puts back each puff of the load that has crossed the
// body since the load was found.
pub fn keep_in(edit water: Water, load: Load, nooses: [Loop]) {
  for at, index in load.caught {
    (form, spot) = (water.puffs[index].form, load.spots[at])
    if nooses.any(noose => noose.turns_around(form.position) != noose.turns_around(spot)) {
      water.reshape_puff(index, Form { ..form, position: spot, velocity: origin })
    }
  }
}

// The load nudges free puffs aside, or it couldn't pass a cloud without spilling. It never pushes
// them out of the air.
pub fn nudge_aside(
  edit water: Water,
  load: Load,
  body: [Point],
  carry: Carry,
  air: Point,
  seconds: F64,
) {
  (coils, firmness) = (body[load.first..=load.last], carry.firmness(load.fullness))
  for index in 0..water.puffs.size {
    if load.caught.has(index) { continue }
    form = water.puffs[index].form
    spot = form.position + nudge(form.position, coils, firmness) * seconds
    (low, high) = (form.position.min(origin + form.radius), form.position.max(air - form.radius))
    water.reshape_puff(index, Form { ..form, position: spot.max(low).min(high) })
  }
}

// How fast the nearest part of the coils moves a puff that's at `spot`.
fn nudge(spot: Point, coils: [Point], firmness: F64) -> Point {
  nearest = coils.min_by(joint => distance(joint, spot)) else panic("there are no coils")
  away = spot - nearest
  away.normalize_or_zero() * (nudge_speed * firmness * ramp(away.length(), 60, 12))
}

// A nudge can be outrun, and mist can rise right inside a loop. So this puts out each puff that has
// got into a loop and can't come along: it isn't all in the air, it would make the load too wide,
// or there's no room to spare for it.
pub fn put_out(edit water: Water, load: Load, nooses: [Loop], carry: Carry, air: Point) {
  var aboard = copy load.caught
  for index in 0..water.puffs.size {
    if aboard.has(index) { continue }
    form = water.puffs[index].form
    around = nooses.filter(noose => noose.winds_around(form.position))
    if around.is_empty() { continue }
    aboard.push(index)
    if not is_in_air(water.puffs[index], air)
        or is_too_wide(aboard, water, air)
        or around.any(noose => carry.refuses_puff(water.fullness(noose))) {
      _ = aboard.pop()
      water.reshape_puff(index, Form { ..form, position: way_out(form.position, nooses, air.y) })
    }
  }
}

// This goes by the size that the puff will have, since fresh mist is still growing.
fn is_in_air(puff: Puff, air: Point) -> Bool {
  (spot, radius) = (puff.form.position, puffs.radius_for(puff.drops))
  radius < spot.x < air.x - radius and radius < spot.y < air.y - radius
}

// A place near `spot` that's outside all the loops, and no further into the river.
fn way_out(spot: Point, nooses: [Loop], surface: F64) -> Point {
  var reach = 2.0
  loop {
    ring = List.filled_by(16, step => spot + direction(F64(step) * tau / 16.0) * reach)
    for place in ring {
      is_outside = not nooses.any(noose => noose.winds_around(place))
      if is_outside and place.y <= max(spot.y, surface) { return place }
    }

    reach *= 1.3
  }
}
