// The whole scene, and how it goes from one moment to the next.
import random { Rng }
import ../rules/grips { Grip }
import ../rules/loops { Loop }
import ../rules/plane { Point, direction, point }
import ../rules/water { Form, Raindrop, Water }
import ./cinches
import ./dragon { Dragon }
import ./easing
import ./puffs
import ./sky { Sky, cloud_count }
import ./weather

const longest_step = 0.02

// The loops squeeze once in this many seconds, whatever the frame rate.
const beat = 0.08

// These are the drops in each puff of a new cloud, from its middle outward.
const first_puffs = [34, 30, 26, 24, 22, 20, 18, 18, 16, 16, 14, 14, 14, 14]

// When rain was last wrung out, and by how many coils.
pub data Shower { time: F64, coils: Int }

pub type World {
  pub readonly sky: Sky,
  pub readonly dragon: Dragon,
  pub readonly pearl: Point,
  pub readonly water: Water,
  pub readonly loops: List<Loop> = [],
  pub readonly grips: List<Grip> = [],
  pub readonly time: F64 = 0.0,
  // The river's drops, smoothed so that its surface doesn't jump.
  pub readonly level: F64,
  // These count the drops that have ever been wrung out, and list those that have just landed.
  pub readonly wrung: Int = 0,
  pub readonly splashes: List<Raindrop> = [],
  pub readonly shower: Shower? = none,
  // A puff of mist rises each time that this reaches 1.
  mist_due: F64 = 0.8,
  rng: Rng,
}

pub fn World.new(sky: Sky, seed: Int) -> World {
  var rng = random.new(seed), water = Water()
  for home in 0..cloud_count {
    for index, drops in first_puffs {
      offset = direction(F64(index) * 2.4 + rng.float() * 0.6) * F64(index).sqrt()
      position = sky.home(home, 0) + offset * point(34, 14)
      water.evaporate(drops, Form {
        position,
        home,
        radius: puffs.radius_for(drops),
        quirk: rng.float(),
      })
    }
  }

  pearl = sky.at(0.58, 0.66)
  World { sky, dragon: Dragon(pearl - point(30, 0)), pearl, level: F64(water.river), water, rng }
}

// Fits the world to a new window. Each thing keeps its place in the picture, and no water is lost.
pub fn World.resize(edit self, sky: Sky) {
  if sky == @sky { return }
  stretch = point(sky.width / @sky.width, sky.height / @sky.height)
  for index, puff in copy @water.puffs {
    @water.reshape_puff(index, Form { ..puff.form, position: puff.form.position * stretch })
  }

  for index, drop in copy @water.rain {
    @water.move_raindrop(index, Raindrop { ..drop, position: drop.position * stretch })
  }

  @dragon.rescale(stretch)
  @pearl *= stretch
  @sky = sky
  @find_grips()
}

pub fn World.surface(self) -> F64 { @sky.surface(@level) }

// This is 1 when the vapor in a grip just fits, and more when it doesn't.
pub fn World.fullness(self, grip: Grip) -> F64 {
  F64(@water.vapor_in(grip.noose)) / F64(max(grip.noose.room, 1))
}

// Lets `seconds` pass, while the pearl goes in a straight line to `pearl`.
pub fn World.advance(edit self, seconds: F64, pearl: Point) {
  @splashes.clear()
  steps = (seconds / longest_step).ceil().to_int_clamped()
  for steps_left in reverse 1..=steps {
    @pearl = @pearl.mix(@sky.nearest_to(pearl), 1.0 / F64(steps_left))
    @step(seconds / F64(steps))
  }
}

fn World.step(edit self, seconds: F64) {
  // No rain begins while the body has nothing in its grip.
  claim @water.rain.size <= old @water.rain.size or not @grips.is_empty()

  is_beat = ((@time + seconds) / beat).floor() > (@time / beat).floor()
  @time += seconds
  @dragon.advance(seconds, @pearl, cinches.find(@loops, @grips, @water), @surface())
  @move_puffs(seconds)
  @turn_water(seconds)
  if is_beat { weather.merge_wisps(edit @water, @free_puffs()) }

  @find_grips()
  if is_beat { @wring() }
}

fn World.find_grips(edit self) {
  @loops = loops.find(@dragon.body())
  @grips = grips.find(@loops, @water.spots())
}

fn World.wring(edit self) {
  claim identical(@grips, old @grips)
  claim (@water.rain.size > old @water.rain.size) == is_any_too_small(@grips, old @water)

  var most_coils = 0
  for done, grip in @grips {
    invariant if is_any_too_small(@grips[..done], old @water) {
      @water.rain.size > old @water.rain.size
    } else {
      identical(@water, old @water)
    }

    before = @water.rain.size
    @water.wring(grip.noose, grip.coils)
    @wrung += @water.rain.size - before
    if @water.rain.size > before { most_coils = max(most_coils, grip.coils) }
  }

  if most_coils > 0 { @shower = Shower { time: @time, coils: most_coils } }
}

spec fn is_any_too_small(held: [Grip], all_water: Water) -> Bool {
  held.any(grip => water.vapor_inside(all_water.puffs, grip.noose) > grip.noose.room)
}

fn World.turn_water(edit self, seconds: F64) {
  surface = @surface()
  @splashes.append(weather.fall(edit @water, edit @rng, surface, seconds))
  easing.approach(edit @level, F64(@water.river), seconds, 0.4)

  @mist_due += weather.mist_rate(@water.river) * seconds
  if @mist_due >= 1.0 {
    @mist_due = 0
    weather.raise_mist(edit @water, edit @rng, @sky, surface)
  }
}

fn World.is_caught(self, puff: Int) -> Bool { @grips.any(grip => grip.caught.has(puff)) }

fn World.free_puffs(self) -> List<Int> {
  List.filled_by(@water.puffs.size, index => index).filter(index => not @is_caught(index))
}

fn World.move_puffs(edit self, seconds: F64) {
  before = copy @water.puffs
  for index in @free_puffs() {
    @water.reshape_puff(index, puffs.drift(before[index], before, @dragon, @sky, @time, seconds))
  }

  for grip in @grips {
    fullness = @fullness(grip)
    for index in grip.caught {
      @water.reshape_puff(index, puffs.gather(before[index], before, grip, fullness, seconds))
    }
  }
}
