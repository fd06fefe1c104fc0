// The rest of the water's round: rain falls to the river, and mist rises from it to feed the
// clouds.
import math { tau }
import random { Rng }
import ../rules/plane { Point, direction, distance, point }
import ../rules/water { Form, Puff, Raindrop, Water, has_landed_at }
import ./easing { mix, ramp }
import ./sky { Sky, cloud_count }

// No mist rises from a river that's this low.
pub const low_water = 520

const drops_in_mist = 18

// A puff with fewer drops than this is a wisp, which seeps into any larger puff that it touches.
const wisp = 11

// A puff with this many takes in no more.
const plump = 26

// The wind and a drop's weight.
const rain_push = point(-30, 1000)

// How far across the rain from `spot` would land, since the wind carries it a little.
pub fn landing_from(spot: Point, surface: F64) -> F64 {
  spot.x + (surface - spot.y) * rain_push.x / rain_push.y
}

// Moves the rain, and returns the drops that have joined the river.
pub fn fall(edit water: Water, edit rng: Rng, surface: F64, seconds: F64) -> List<Raindrop> {
  // A drop joins the river when it reaches the surface, and not before.
  claim has_landed_at(surface, result, water.rain)

  for index in 0..water.rain.size {
    var drop = water.rain[index]
    if drop.velocity == plane.origin { squirt(edit drop, edit rng) }
    blow(edit drop, seconds)
    water.move_raindrop(index, drop)
  }

  water.land_rain(surface)
}

// Moves a drop by its weight, the wind and the air's drag.
pub fn blow(edit drop: Raindrop, seconds: F64) {
  drop.velocity += (rain_push - drop.velocity * 2.2) * seconds
  drop.position += drop.velocity * seconds
}

// A drop that has just been wrung out leaves from anywhere in its puff.
fn squirt(edit drop: Raindrop, edit rng: Rng) {
  way = direction(rng.float() * tau)
  drop.position += way * (rng.float() * 30.0)
  drop.velocity = way * mix(30, 190, rng.float())
}

// How many puffs of mist rise in a second. A fuller river gives more.
pub fn mist_rate(river: Int) -> F64 {
  if river - drops_in_mist < low_water { return 0 }
  mix(0.25, 1.3, ramp(F64(river), F64(low_water), 1500))
}

// Raises a puff of mist under the cloud that has the least.
pub fn raise_mist(edit water: Water, edit rng: Rng, sky: Sky, surface: F64) {
  sizes = List.filled_by(cloud_count, home => water.puffs.sum(puff => drops_for(home, puff)))
  home = sizes.find_where(size => size == sizes.min()) else panic("there are no clouds")
  position = point(sky.home(home, 0).x + mix(-130, 130, rng.float()), surface)
  water.evaporate(drops_in_mist, Form { position, home, quirk: rng.float(), haze: 1 })
}

fn drops_for(home: Int, puff: Puff) -> Int {
  if puff.form.home == home { puff.drops } else { 0 }
}

// Without this, the scraps that wringing leaves would pile up for ever. Only the puffs that are
// listed in `free` take part, so no vapor seeps into a loop or out of one.
pub fn merge_wisps(edit water: Water, free: [Int]) {
  for from in free {
    if water.puffs[from].drops >= wisp { continue }
    to = free.first_where(
      other => other != from and can_absorb(water.puffs[other], water.puffs[from])
    )
    water.seep(from, to else continue)
  }

  water.forget_dry_puffs()
}

fn can_absorb(puff: Puff, scrap: Puff) -> Bool {
  is_touching =
    distance(puff.form.position, scrap.form.position) < puff.form.radius + scrap.form.radius
  is_touching and scrap.drops <= puff.drops < plump
}
