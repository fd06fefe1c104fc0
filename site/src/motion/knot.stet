// How the dragon moves while it's tied. The stretch of its body that holds cloud keeps its shape,
// and swings from the head as a pendulum does. Only the neck and the tail bend.
import math { tau }
import ../rules/grips { Grip }
import ../rules/loops { Loop }
import ../rules/plane { Point, direction, distance, origin, point }
import ../rules/water { Form, Puff, Water }
import ./dragon { Dragon }
import ./easing
import ./ends { Ends }
import ./load { Load, Shift, is_too_wide }
import ./pendulum { Pendulum }
import ./puffs { nearly_full, quite_full }
import ./rooms { Rooms }

// A carry is gentle while the pearl is slower than this. Its speed is averaged over about
// `haste_lag` seconds, since a hand moves it in jerks.
const gentle_speed = 450.0
const haste_lag = 0.25

// A head that's far behind is in a hurry, even if the pearl has stopped. Its speed shows that,
// since it strains harder the further it has to go, even while the load holds it back. Only one
// part in this many counts as haste, or a head that's waiting for a load to ease aside would fling
// it.
const strain_per_haste = 9.0

// A head that's this far from its loop has pulled away, since a tied neck is never so long.
const pulled_away = 230.0

pub type Knot {
  pendulum: Pendulum = Pendulum(),
  ends: Ends = Ends(),
  rooms: Rooms,
  // This follows the pearl, and is further behind it the faster that goes.
  trail: Point,
  // Whether the loops had been pulled tight when they were tied.
  is_tight: Bool,
}

pub fn Knot.new(held: [Grip], water: Water, snout: Point, pearl: Point) -> Knot {
  Knot {
    rooms: Rooms(held),
    trail: pearl,
    is_tight: held.all(grip => is_pulled_tight(grip, water, snout)),
  }
}

// Being full isn't enough, since a snug circle does that with no pull.
fn is_pulled_tight(grip: Grip, water: Water, snout: Point) -> Bool {
  is_away = grip.noose.corners.all(corner => distance(corner, snout) > pulled_away)
  water.fullness(grip.noose) >= quite_full and (is_away or grip.coils > 1)
}

// How fast the pearl has lately gone, leaving out all that it did before the knot was tied.
fn Knot.haste(self, pearl: Point) -> F64 { distance(@trail, pearl) / haste_lag }

// Whether the load is to be kept from spilling.
fn Knot.is_gentle(self, pearl: Point) -> Bool { not @is_tight and @haste(pearl) < gentle_speed }

// Moves the dragon and the cloud that it holds.
pub fn Knot.tow(
  edit self,
  edit dragon: Dragon,
  edit water: Water,
  load: Load,
  pearl: Point,
  air: Point,
  seconds: F64,
) {
  @trail = @trail.mix(pearl, easing.share(seconds, haste_lag))
  before = dragon.body()
  snout = dragon.haul(seconds, pearl)

  haste = max(@haste(pearl), dragon.speed / strain_per_haste)
  shift = @pendulum.swing(before, snout, load, water, air, haste, seconds)
  load.move(edit dragon, edit water, shift)
  @ends.pose(edit dragon, water, @rooms, before, pearl, air.y, seconds)
}

// Nothing slips through a tied coil. So this puts back each puff of the load that has crossed the
// body since it was at its place in `spots`.
pub fn fence_in(edit water: Water, load: Load, nooses: [Loop], spots: [Point]) {
  for index in load.caught {
    form = water.puffs[index].form
    if nooses.any(noose => noose.turns_around(form.position) != noose.turns_around(spots[index])) {
      water.reshape_puff(index, Form { ..form, position: spots[index], velocity: origin })
    }
  }
}

// A nudge can be outrun, and mist can rise right inside a loop. So this puts out each puff that has
// got into a loop and can't come along: it isn't all in the air, it would make the load too wide,
// or the carry is gentle and there's no room to spare for it.
pub fn Knot.fence_out(
  self,
  edit water: Water,
  load: Load,
  nooses: [Loop],
  pearl: Point,
  air: Point,
) {
  var aboard = copy load.caught
  for index in 0..water.puffs.size {
    if aboard.has(index) { continue }
    form = water.puffs[index].form
    around = nooses.filter(noose => noose.winds_around(form.position))
    if around.is_empty() { continue }
    aboard.push(index)
    if not is_in_air(water.puffs[index], air)
        or is_too_wide(aboard, water, air)
        or (@is_gentle(pearl) and around.any(noose => water.fullness(noose) > nearly_full)) {
      _ = aboard.pop()
      water.reshape_puff(index, Form { ..form, position: way_out(form.position, nooses, air.y) })
    }
  }
}

// This goes by the size that the puff will have, since fresh mist is still growing.
fn is_in_air(puff: Puff, air: Point) -> Bool {
  (spot, radius) = (puff.form.position, puffs.radius_for(puff.drops))
  radius < spot.x < air.x - radius and radius < spot.y < air.y - radius
}

// A place near `spot` that's outside all the loops, and no further into the river.
fn way_out(spot: Point, nooses: [Loop], surface: F64) -> Point {
  var reach = 2.0
  loop {
    ring = List.filled_by(16, step => spot + direction(F64(step) * tau / 16.0) * reach)
    for place in ring {
      is_outside = not nooses.any(noose => noose.winds_around(place))
      if is_outside and place.y <= max(spot.y, surface) { return place }
    }

    reach *= 1.3
  }
}

// A snug loop that's carried gently swells to fit its vapor, though by well under a tenth.
pub fn Knot.give(
  self,
  edit dragon: Dragon,
  edit water: Water,
  load: Load,
  held: [Grip],
  pearl: Point,
  seconds: F64,
) {
  can_give = held.all(grip => @rooms.may_swell_from(grip.noose.room))
  if not (@is_gentle(pearl) and load.fullness > quite_full and can_give) { return }
  swelling = Shift { from: load.cloud, to: load.cloud, turn: point(1.0 + 0.15 * seconds, 0) }
  load.move(edit dragon, edit water, swelling)
}

// Has the load nudge the free puffs aside, though never out of the air.
pub fn Knot.make_way(
  self,
  edit water: Water,
  load: Load,
  body: [Point],
  pearl: Point,
  air: Point,
  seconds: F64,
) {
  fullness = if @is_gentle(pearl) { min(load.fullness, nearly_full) } else { load.fullness }
  for index in 0..water.puffs.size {
    if load.caught.has(index) { continue }
    form = water.puffs[index].form
    spot = form.position + puffs.nudge(form, body[load.first..=load.last], fullness) * seconds
    (low, high) = (form.position.min(origin + form.radius), form.position.max(air - form.radius))
    water.reshape_puff(index, Form { ..form, position: spot.max(low).min(high) })
  }
}

// Takes the load to its place in a sky of a new shape, as a whole.
pub fn Knot.rescale(
  edit self,
  edit dragon: Dragon,
  edit water: Water,
  load: Load,
  stretch: Point,
  air: Point,
) {
  @trail *= stretch
  var shift = Shift { from: load.cloud, to: load.cloud * stretch }
  shift.to += load.way_back(water, shift, air)
  load.move(edit dragon, edit water, shift)
}
