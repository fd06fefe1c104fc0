// What a knot has tied up, how that moves as a whole, and how wide it may be. `air` is the far
// corner of the part of the sky that's above the river.
import ../rules/grips { Grip }
import ../rules/loops { Loop }
import ../rules/plane { Point, distance, origin, point }
import ../rules/water { Form, Water }
import ./dragon { Dragon, joint_count }

// A load swings every way, so its puffs have to fit the shorter side of the air, with this to
// spare.
const clearance = 20.0

// What's tied up, as it was when it was found.
pub data Load {
  // Its joints run from `first` to `last`.
  first: Int,
  last: Int,
  // The number of each puff, and its place.
  caught: List<Int> = [],
  spots: List<Point> = [],
  // The middle of their water.
  cloud: Point = origin,
  // The room of each grip, and the fullness of the fullest.
  rooms: List<Int> = [],
  fullness: F64 = 0.0,
}

pub fn Load.of(nooses: [Loop], held: [Grip], water: Water) -> Load {
  var load = Load { first: joint_count, last: 0 }
  var weight = 0.0
  for grip in held {
    spots = grip.caught.map(index => water.puffs[index].form.position)
    all_coils = nooses.first_where(
      noose => spots.any(spot => noose.turns_around(spot) == grip.coils)
    ) else panic("a grip has the coils of some loop")
    load.first = min(load.first, min(grip.noose.first, all_coils.first) - 1)
    load.last = max(load.last, max(grip.noose.last, all_coils.last) + 1)
    load.caught.extend(grip.caught)
    load.spots.extend(spots)
    load.rooms.push(grip.noose.room)
    load.fullness = max(load.fullness, water.fullness(grip.noose))
  }

  for index in load.caught {
    share = F64(water.puffs[index].drops + 1)
    weight += share
    load.cloud = load.cloud.mix(water.puffs[index].form.position, share / weight)
  }

  load
}

pub fn is_too_wide(caught: [Int], water: Water, air: Point) -> Bool {
  spots = caught.map(index => water.puffs[index].form.position)
  spots.any(one => spots.any(other => distance(one, other) > min(air.x, air.y) - clearance))
}

// A turn about `from`, and a move from there to `to`. It changes no shape, though a `turn` that's
// longer than 1 enlarges it.
pub data Shift { from: Point, to: Point, turn: Point = point(1, 0) }

pub fn Shift.of(self, spot: Point) -> Point { @to + (spot - @from).rotate(@turn) }

// Moves the whole dragon, and the load's puffs with it.
pub fn Load.move(self, edit dragon: Dragon, edit water: Water, shift: Shift) {
  dragon.lay(dragon.body().map(spot => shift.of(spot)))
  for index in @caught {
    form = water.puffs[index].form
    water.reshape_puff(index, Form { ..form, position: shift.of(form.position) })
  }
}

// How far to move the cloud after a shift, for all of it to be in the air. If there's no room for
// all of it, that's as much as will fit around the middle of each puff.
pub fn Load.way_back(self, water: Water, shift: Shift, air: Point) -> Point {
  spots = @caught.map(index => shift.of(water.puffs[index].form.position))
  var low = spots[0], high = spots[0]
  for spot in spots { (low, high) = (low.min(spot), high.max(spot)) }

  var forward = origin, backward = origin
  for at, index in @caught {
    margin = ((air - (high - low)) / 2.0).min(origin + water.puffs[index].form.radius)
    forward = forward.max(margin - spots[at])
    backward = backward.min(air - margin - spots[at])
  }

  forward + backward
}
