// All the water in the world. Only this file can move a drop between cloud, rain and river.
import ./loops { Loop }
import ./plane { Point, origin }
import ./squeeze { Coils }

pub const total_drops = 2000

// Everything about a puff but its water, so other files may change it freely.
pub data Form {
  position: Point,
  velocity: Point = origin,
  radius: F64 = 0.0,
  // The number of the cloud that it drifts toward.
  home: Int = 0,
  // This is from 0 to 1, and makes each puff look and move a little differently.
  quirk: F64 = 0.0,
  // This is 0 for a white puff, and 1 for a thundercloud.
  gloom: F64 = 0.0,
  // How hard it's pressed, from 0 to 1, and how far that makes it swell out from under the coils.
  pressure: F64 = 0.0,
  bulge: Point = origin,
  // This is 1 for fresh mist, and 0 once it has thickened into cloud.
  haze: F64 = 0.0,
}

pub data Puff { drops: Size, form: Form }
pub data Raindrop { position: Point, velocity: Point = origin }

pub type Water {
  pub readonly puffs: List<Puff>,
  pub readonly rain: List<Raindrop>,
  pub readonly river: Int,
}
  // Cloud, rain and river always total the same number of drops.
  claim @puffs.sum(puff => puff.drops) + @rain.size + @river == total_drops
  // The total isn't kept by running the river into debt.
  claim @river >= 0

// All the water begins in the river.
pub fn Water.new() -> Water { Water { puffs: [], rain: [], river: total_drops } }

pub fn Water.cloud(self) -> Int { @puffs.sum(puff => puff.drops) }

// A puff counts as being where its middle is.
pub fn Water.spots(self) -> List<Point> {
  claim result.size == @puffs.size
  claim every i, puff in @puffs { identical(result[i], puff.form.position) }

  @puffs.map(puff => puff.form.position)
}

pub fn Water.vapor_in(self, noose: Loop) -> Int {
  claim result == vapor_inside(@puffs, noose)

  @puffs.sum(puff => if noose.winds_around(puff.form.position) { puff.drops } else { 0 })
}

// This is 1 when the vapor in a loop just fits, and more when it doesn't.
pub fn Water.fullness(self, noose: Loop) -> F64 { F64(@vapor_in(noose)) / F64(max(noose.room, 1)) }

pub spec fn vapor_inside(puffs: [Puff], noose: Loop) -> Int {
  claim 0 <= result <= puffs.sum(puff => puff.drops)

  puffs.sum(puff => drops_inside(puff, noose))
}

pub spec fn rain_inside(rain: [Raindrop], noose: Loop) -> Int {
  rain.count(drop => noose.winds_around(drop.position))
}

spec fn drops_inside(puff: Puff, noose: Loop) -> Int {
  if noose.winds_around(puff.form.position) { puff.drops } else { 0 }
}

// Gives the puffs in a loop one squeeze. Each drop that it wrings out starts at rest, in its puff.
pub fn Water.wring(edit self, noose: Loop, coils: Coils) {
  spec vapor = vapor_inside(old @puffs, noose)

  // Rain falls when the loop is too small for the vapor inside, and only then.
  claim (@rain.size > old @rain.size) == (vapor > noose.room)
  claim @rain.size == old @rain.size + squeeze.drops_wrung(vapor, noose.room, coils)

  // Vapor that fits is never wrung out, and a puff outside the loop is left alone.
  claim vapor_inside(@puffs, noose) >= min(vapor, noose.room)
  claim vapor > noose.room or identical(self, old self)
  claim @puffs.size == old @puffs.size and identical(@spots(), old @spots())
  claim every i, puff in old @puffs {
    noose.winds_around(puff.form.position) or @puffs[i].drops == puff.drops
  }

  // Each new drop comes out of a puff in the loop, and the rest of the water stays where it is.
  claim identical(@rain[..old @rain.size], old @rain[..]) and @river == old @river
  claim every drop in @rain[old @rain.size..] { noose.winds_around(drop.position) }
  claim every other: Loop {
    vapor_inside(@puffs, other) + rain_inside(@rain[old @rain.size..], other)
      == vapor_inside(old @puffs, other)
  }

  for wrung in 0..squeeze.drops_wrung(@vapor_in(noose), noose.room, coils) {
    invariant vapor_inside(@puffs, noose) == vapor - wrung

    index = fullest_inside(@puffs, noose)
    @puffs[index].drops -= 1
    @rain.push(Raindrop { position: @puffs[index].form.position })
  }
}

fn fullest_inside(puffs: [Puff], noose: Loop) -> Int {
  claim if vapor_inside(puffs, noose) > 0 {
    0 <= result < puffs.size and drops_inside(puffs[result], noose) > 0
  }

  var fullest = 0, most = 0
  for index, puff in puffs {
    invariant most > 0 or vapor_inside(puffs[..index], noose) == 0
    invariant most == 0 or (0 <= fullest < index and drops_inside(puffs[fullest], noose) == most)

    if puff.drops > most and noose.winds_around(puff.form.position) {
      fullest = index
      most = puff.drops
    }
  }

  fullest
}

// Lifts a puff of mist off the river, unless the river hasn't that many drops.
pub fn Water.evaporate(edit self, drops: Size, form: Form) {
  claim @rain.size == old @rain.size

  if drops > @river { return }
  @river -= drops
  @puffs.push(Puff { drops, form })
}

// The rain that has reached the height `surface` joins the river. This returns those drops.
pub fn Water.land_rain(edit self, surface: F64) -> List<Raindrop> {
  claim @river == old @river + result.size and @rain.size == old @rain.size - result.size
  claim has_landed_at(surface, result, @rain)

  landed = @rain.filter(drop => drop.position.y >= surface)
  @rain.retain(drop => not (drop.position.y >= surface))
  @river += landed.size
  landed
}

pub spec fn has_landed_at(surface: F64, landed: [Raindrop], falling: [Raindrop]) -> Bool {
  landed.all(drop => drop.position.y >= surface)
    and not falling.any(drop => drop.position.y >= surface)
}

// Passes a drop from one puff to another, if the first has any.
pub fn Water.seep(edit self, from: Int, to: Int) {
  claim @rain.size == old @rain.size

  if @puffs[from].drops == 0 { return }
  @puffs[from].drops -= 1
  @puffs[to].drops += 1
}

pub fn Water.forget_dry_puffs(edit self) { @puffs.retain(puff => puff.drops > 0) }

pub fn Water.reshape_puff(edit self, index: Int, form: Form) { @puffs[index].form = form }

pub fn Water.move_raindrop(edit self, index: Int, take drop: Raindrop) { @rain[index] = drop }
