// What the rain brings about: ripples, leaping carp, lotuses, lightning, a rainbow and lanterns.
// These only watch the world, and hold none of its water.
import random { Rng }
import ../rules/plane { Point, direction, distance, point }
import ./easing { approach, mix }
import ./world { World }

// Each lotus is open while the river has at least this many drops.
pub const lotus_marks = [680, 750, 820, 890, 960, 1030, 1100, 1170]

// These are how many seconds each thing lasts.
const ripple_life = 1.1
pub const leap_life = 1.2
pub const bolt_life = 0.45
pub const lantern_life = 9.0

pub const leap_height = 75.0

// With this much room on each side of its top, the whole of a leap is clear.
const leap_room = 110.0

const landings_per_leap = 70
const seconds_between_bolts = 1.6
const lanterns_per_terrace = 8

// `nearness` is from 0 at the far bank to 1, and `start` is the world's time when it began. A
// raindrop's ripple has a `size` of 1.
pub data Ripple { x: F64, nearness: F64, start: F64, size: F64 = 1.0 }

pub fn Ripple.life(self) -> F64 { ripple_life * @size }

// A carp leaps to the right if `way` is 1, and to the left if it's -1. `x` is where it's highest.
pub data Leap { x: F64, way: F64, start: F64 }
pub data Bolt { path: List<Point>, start: F64 }

// A lantern waits on its terrace until `start`. `nearness` is from 0 to 1.
pub data Lantern { across: F64, nearness: F64, start: F64 }

// Something that has just happened, and could be heard. A landing is a raindrop's, and a splash is
// the dragon's.
pub type Happening = landing(across: F64) | bloom(lotus: Int) | thunder | splash(force: F64)

pub type Scenery {
  pub readonly ripples: List<Ripple> = [],
  pub readonly leaps: List<Leap> = [],
  pub readonly bolt: Bolt? = none,
  pub readonly lanterns: List<Lantern> = [],
  // How far each lotus has opened, and how bright the rainbow is, from 0 to 1.
  pub readonly blooms: List<F64> = List.filled(lotus_marks.size, 0.0),
  pub readonly rainbow: F64 = 0.0,
  open_lotuses: Int = 0,
  landings: Int = 0,
  harvests: Int = 0,
  rng: Rng,
}

pub fn Scenery.new() -> Scenery { Scenery { rng: random.new(1) } }

// Call this once each time that the world has advanced.
pub fn Scenery.follow(edit self, world: World, seconds: F64) -> List<Happening> {
  var news = List<Happening>()
  @ripples.retain(ripple => world.time - ripple.start < ripple.life())
  @leaps.retain(leap => world.time - leap.start < leap_life)
  for drop in world.landed {
    @greet_raindrop(drop.position.x, world)
    news.push(:landing(drop.position.x / world.sky.width))
  }

  @celebrate(world)
  if @strike(world) { news.push(:thunder) }
  news + @flower(world.water.river, seconds)
}

fn Scenery.greet_raindrop(edit self, x: F64, world: World) {
  @ripples.push(Ripple { x, nearness: @rng.float().pow(2), start: world.time })
  @landings += 1
  if @landings % landings_per_leap == 0 {
    way = if @rng.chance(0.5) { 1.0 } else { -1.0 }
    place = open_water_near(x, world) else return
    @leaps.push(Leap { x: place, way, start: world.time })
  }
}

// Where a carp can be seen: clear of the rain above all, then of the dragon, and then near a
// landing. There's none if a towed cloud has spread its rain all across the river.
fn open_water_near(landing: F64, world: World) -> F64? {
  body = world.dragon.body()

  // Rain from a cloud that has been carried low is still flying sideways as it nears the river.
  wet = world.water.rain.flat_map(drop => [
    drop.position.x,
    drop.position.x + drop.velocity.x * 0.4,
  ])
  places = List.filled_by(101, i => mix(leap_room, world.sky.width - leap_room, F64(i) / 100.0))
  best = places.max_by(x => {
    top = point(x, world.surface() - leap_height)
    to_rain = wet.map(across => (across - x).abs()).min() else leap_room
    to_dragon = body.map(joint => distance(joint, top)).min() else leap_room
    10.0 * min(to_rain, leap_room) + 4.0 * min(to_dragon, 50.0) - (x - landing).abs()
  })

  place = best else panic("there are no places")
  if wet.any(across => (across - place).abs() < 0.8 * leap_room) { none } else { place }
}

fn Scenery.celebrate(edit self, world: World) {
  @lanterns.retain(lantern => world.time - lantern.start < lantern_life)
  if world.bank.harvests == @harvests { return }
  @harvests = world.bank.harvests
  for terrace in world.bank.terraces {
    for index in 0..lanterns_per_terrace {
      aside = mix(-1, 1, @rng.float()) * world.sky.terrace_reach()
      @lanterns.push(Lantern {
        across: (F64(terrace.middle) + aside) / 100.0,
        nearness: @rng.float(),
        start: world.time + F64(index) * 0.35,
      })
    }
  }
}

// Lightning needs at least a double coil, around a cloud that's far too large for it.
fn Scenery.strike(edit self, world: World) -> Bool {
  if @bolt is some(bolt) and world.time - bolt.start < seconds_between_bolts { return false }
  grip = world.grips.first_where(grip => grip.coils > 1 and world.water.fullness(grip.noose) > 1.5)
    else return false

  var path: List<Point> = [grip.noose.center()]
  course = mix(1.1, 2, @rng.float())
  for zig in 0..8 {
    swerve = mix(0.2, 0.9, @rng.float()) * (if zig % 2 == 0 { 1.0 } else { -1.0 })
    path.push(path[zig] + direction(course + swerve) * mix(22, 48, @rng.float()))
  }

  @bolt = Bolt { path, start: world.time }
  true
}

fn Scenery.flower(edit self, river: Int, seconds: F64) -> List<Happening> {
  open = lotus_marks.count(mark => river >= mark)
  news: List<Happening> = if open > @open_lotuses { [:bloom(open - 1)] } else { [] }
  @open_lotuses = open

  // They open quickly and close slowly, so that a river near a mark doesn't make one flap.
  for lotus in 0..@blooms.size { fade(edit @blooms[lotus], lotus < open, seconds) }
  fade(edit @rainbow, open == lotus_marks.size, seconds / 2.0)
  news
}

fn fade(edit amount: F64, is_on: Bool, seconds: F64) {
  if is_on {
    approach(edit amount, 1, seconds, 0.5)
  } else {
    approach(edit amount, 0, seconds, 2.5)
  }
}
