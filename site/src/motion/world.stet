// The whole scene, and how it goes from one moment to the next.
import random { Rng }
import ../rules/grips { Grip }
import ../rules/loops { Loop }
import ../rules/outline
import ../rules/plane { Point, direction, point }
import ../rules/squeeze
import ../rules/terraces { Bank }
import ../rules/water { Form, Raindrop, Water }
import ./cinches
import ./dragon { Dragon }
import ./easing
import ./knot { Knot }
import ./load { Load, is_too_wide }
import ./puffs
import ./sky { Sky, cloud_count }
import ./weather

pub const longest_step = 0.02

// The loops squeeze once in this many seconds, whatever the frame rate.
const beat = 0.08

// These are the drops in each puff of a new cloud, from its middle outward.
const first_puffs = [34, 30, 26, 24, 22, 20, 18, 18, 16, 16, 14, 14, 14, 14]

// When rain was last wrung out, and by how many coils.
pub data Shower { time: F64, coils: Int }

pub type World {
  pub readonly sky: Sky,
  pub readonly dragon: Dragon,
  pub readonly pearl: Point,
  pub readonly water: Water,
  pub readonly loops: List<Loop>,
  pub readonly grips: List<Grip>,
  knot: Knot? = none,
  // When the last knot wouldn't tie, or came undone, because its load was too wide.
  pub readonly knot_failed: F64? = none,
  pub readonly bank: Bank = Bank(),
  pub readonly time: F64 = 0.0,
  // The river's drops, smoothed so that its surface doesn't jump.
  pub readonly level: F64,
  // These count the drops that have ever been wrung out, and list those that have just landed.
  pub readonly wrung: Int = 0,
  pub readonly landed: List<Raindrop> = [],
  pub readonly shower: Shower? = none,
  // A puff of mist rises each time that this reaches 1.
  mist_due: F64 = 0.8,
  rng: Rng,
}
  // The loops and grips are never out of date: they're those of the body and the puffs as they are.
  claim loops.are_loops_of(@loops, @dragon.body())
  claim grips.are_grips_of(@grips, @loops, @water.spots())
  // There's a knot only while the body holds cloud.
  claim @knot is none or not @grips.is_empty()

// So in any World, a puff is caught only if a stretch of the dragon's body winds around it.
pub proof fn catches_are_wound_around(world: World) {
  claim every grip in world.grips {
    loops.is_stretch_of(world.dragon.body(), grip.noose) and every index in grip.caught {
      0 <= index < world.water.puffs.size
        and outline.winding(grip.noose.corners, world.water.puffs[index].form.position) != 0
    }
  }
}

pub fn World.new(sky: Sky, seed: Int) -> World {
  var rng = random.new(seed), water = Water()
  for home in 0..cloud_count {
    for index, drops in first_puffs {
      offset = direction(F64(index) * 2.4 + rng.float() * 0.6) * F64(index).sqrt()
      position = sky.home(home, 0) + offset * point(34, 14)
      water.evaporate(drops, Form {
        position,
        home,
        radius: puffs.radius_for(drops),
        quirk: rng.float(),
      })
    }
  }

  pearl = sky.at(0.58, 0.66)
  dragon = Dragon(pearl - point(30, 0))
  (nooses, held) = find_grips(dragon, water)
  World { sky, dragon, pearl, loops: nooses, grips: held, level: F64(water.river), water, rng }
}

fn find_grips(dragon: Dragon, all_water: Water) -> (List<Loop>, List<Grip>) {
  nooses = loops.find(dragon.body())
  held = grips.find(nooses, all_water.spots())
  (nooses, held)
}

// Fits the world to a new window. Each thing keeps its place in the picture, and no water is lost.
pub fn World.resize(edit self, sky: Sky) {
  claim identical(@sky, sky) or @sky == sky
  claim @water.puffs.size == old @water.puffs.size
  claim every i, puff in old @water.puffs { @water.puffs[i].drops == puff.drops }
  claim @water.rain.size == old @water.rain.size and @water.river == old @water.river
  claim @wrung == old @wrung and identical(@bank, old @bank)

  if sky == @sky { return }
  stretch = point(sky.width / @sky.width, sky.height / @sky.height)
  @untie_if_too_wide_for(sky)
  load = @load()
  for index, puff in copy @water.puffs {
    if load is some(tied) and tied.caught.has(index) { continue }
    @water.reshape_puff(index, Form { ..puff.form, position: puff.form.position * stretch })
  }

  for index, drop in copy @water.rain {
    @water.move_raindrop(index, Raindrop { ..drop, position: drop.position * stretch })
  }

  @pearl *= stretch
  if edit @knot is some(tied) and load is some(held) {
    tied.rescale(edit @dragon, edit @water, held, stretch, @pearl, sky.air(@level))
  } else {
    @dragon.rescale(stretch)
  }

  @sky = sky
  (@loops, @grips) = find_grips(@dragon, @water)
  if @grips.is_empty() { @knot = none }
}

pub fn World.is_tied(self) -> Bool { @knot is not none }

pub fn World.load(self) -> Load? {
  if @is_tied() { Load.of(@loops, @grips, @water) } else { none }
}

// How far across the rain from each tied cloud would land. A loop around a tighter one is drawn in
// to that, so it has no mark of its own.
pub fn World.marks(self) -> List<F64> {
  var centers = List<Point>()
  for grip in @grips {
    is_outer = centers.any(center => grip.noose.winds_around(center))
    if @is_tied() and not is_outer { centers.push(grip.noose.center()) }
  }

  centers.map(center => weather.landing_from(center, @surface()))
}

// Whether the cloud that the body holds couldn't be carried in that sky.
pub fn World.is_too_wide_for(self, sky: Sky) -> Bool {
  is_too_wide(@grips.flat_map(grip => grip.caught), @water, sky.air(@level))
}

fn World.untie_if_too_wide_for(edit self, sky: Sky) {
  if @is_tied() and @is_too_wide_for(sky) { (@knot, @knot_failed) = (none, @time) }
}

// Unties the knot, or ties one if the body holds cloud that isn't too wide.
pub fn World.toggle_knot(edit self) {
  claim @is_tied() == (not old @is_tied() and not @grips.is_empty() and not @is_too_wide_for(@sky))
  claim identical(@dragon, old @dragon) and identical(@water, old @water)
  claim identical(@bank, old @bank)

  @knot_failed = none
  if @is_tied() or @grips.is_empty() {
    @knot = none
  } else if @is_too_wide_for(@sky) {
    @knot_failed = @time
  } else {
    @knot = Knot(@grips, @water, @dragon.snout(), @pearl)
  }
}

pub fn World.surface(self) -> F64 { @sky.surface(@level) }

// Lets `seconds` pass, while the pearl goes in a straight line to `pearl`.
pub fn World.advance(edit self, seconds: F64, pearl: Point) {
  // Each drop that's falling or has just landed was falling before, or has just been wrung out.
  claim @water.rain.size + @landed.size == old @water.rain.size + @wrung - old @wrung
  claim @wrung >= old @wrung

  // Nobody's work is lost: no count falls unless there has been a harvest.
  claim @bank.has_lost_nothing_of(old @bank)

  // It's wrung out only by steps, which are short enough for the dragon's springs.
  claim never uses Water.wring except [World.step]
  claim before World.step(_, length) {
    if 0.0 <= seconds <= 3600.0 { length <= 1.001 * longest_step }
  }

  @landed.clear()
  steps = (seconds / longest_step).ceil().to_int_clamped()
  for steps_left in reverse 1..=steps {
    invariant @bank.has_lost_nothing_of(old @bank)

    @pearl = @pearl.mix(@sky.nearest_to(pearl), 1.0 / F64(steps_left))
    @step(seconds / F64(steps))
  }
}

fn World.step(edit self, seconds: F64) {
  // The old rain is still falling or has landed, and `wrung` counts all the rest.
  claim @keeps_count_since(old self)
  claim @wrung - old @wrung <= @water.rain.size

  // Each fresh drop begins inside a grip that was too small for its vapor.
  claim every drop in @rain_since(old self) {
    any grip in @grips {
      grip.noose.winds_around(drop.position) and @vapor_before(old self, grip) > grip.noose.room
    }
  }

  // No rain begins while the body has nothing in its grip, and clouds lose nothing but that rain.
  claim @water.rain.size <= old @water.rain.size or not @grips.is_empty()
  claim old @water.cloud() - @water.cloud() <= @wrung - old @wrung

  // On a beat, a grip that's too small does make rain, and a lone one makes what its coils should.
  claim if has_beat(old @time, seconds) and @wrung == old @wrung {
    not is_any_too_small(@grips, @water)
  }

  claim if has_beat(old @time, seconds) and @grips is [grip] {
    vapor = @vapor_before(old self, grip)
    0 <= vapor <= water.total_drops
      and @wrung - old @wrung == squeeze.drops_wrung(vapor, grip.noose.room, grip.coils)
  }

  // The terraces grow by the rain that has just landed on them, and by nothing else.
  claim @has_watered_since(old self)
  claim @bank.has_lost_nothing_of(old @bank)

  is_beat = has_beat(@time, seconds)
  @stir(seconds, is_beat)
  if is_beat { @wring() }
}

fn has_beat(time: F64, seconds: F64) -> Bool {
  ((time + seconds) / beat).floor() > (time / beat).floor()
}

spec fn World.keeps_count_since(self, earlier: World) -> Bool {
  (fresh, landed) = (@wrung - earlier.wrung, @landed.size - earlier.landed.size)
  fresh >= 0 and landed >= 0 and @water.rain.size == earlier.water.rain.size + fresh - landed
}

// Ripe terraces stay as they are, or give way to bare ones that this step's rain may reach.
spec fn World.has_watered_since(self, earlier: World) -> Bool {
  landings = @landed[min(earlier.landed.size, @landed.size)..].map(
    drop => earlier.sky.percent_across(drop.position.x)
  )
  reach = earlier.sky.terrace_reach()
  @bank.is_watered_from(earlier.bank, landings, reach)
    or (earlier.bank.is_ripe() and @bank.is_sown_and_watered(landings, reach))
}

// Fresh rain is at the end of the list.
spec fn World.rain_since(self, earlier: World) -> [Raindrop] {
  @water.rain[(@water.rain.size - (@wrung - earlier.wrung)).clamp(0, @water.rain.size)..]
}

// A step ends with its wringing, so a grip held what it has left and the fresh rain inside it.
spec fn World.vapor_before(self, earlier: World, grip: Grip) -> Int {
  water.vapor_inside(@water.puffs, grip.noose) + water.rain_inside(@rain_since(earlier), grip.noose)
}

// Moves everything, and then finds what the body has caught. The loops and grips are out of date
// until then, so its helpers are given fields and not the whole World.
fn World.stir(edit self, seconds: F64, is_beat: Bool) {
  // It makes no rain, and the river gains only what lands.
  claim @keeps_count_since(old self) and @wrung == old @wrung
  claim @water.river - old @water.river <= @landed.size - old @landed.size
  claim @has_watered_since(old self) and @bank.has_lost_nothing_of(old @bank)

  (surface, carried) = (@surface(), @load())
  @time += seconds
  if edit @knot is some(tied) and carried is some(load) {
    // The puffs find their places in the loops before all of that is carried off.
    move_puffs(edit @water, @grips, @dragon, @sky, @time, seconds)
    tied.tow(edit @dragon, edit @water, load, @loops, @pearl, @sky.air(@level), seconds)
  } else {
    @dragon.advance(seconds, @pearl, cinches.find(@loops, @grips, @water), surface)
    move_puffs(edit @water, @grips, @dragon, @sky, @time, seconds)
  }

  landed = weather.fall(edit @water, edit @rng, surface, seconds)
  @bank.wait(seconds)
  @bank.water(landed.map(drop => @sky.percent_across(drop.position.x)), @sky.terrace_reach())
  @landed.append(landed)
  easing.approach(edit @level, F64(@water.river), seconds, 0.4)

  @mist_due += weather.mist_rate(@water.river) * seconds
  if @mist_due >= 1.0 {
    @mist_due = 0
    weather.raise_mist(edit @water, edit @rng, @sky, surface)
  }

  @loops = loops.find(@dragon.body())
  if @knot is some(tied) and carried is some(load) {
    tied.shed_strays(edit @water, load, @loops, @pearl, @sky.air(@level))
  }

  if is_beat { weather.merge_wisps(edit @water, free_puffs(@water, @grips)) }
  @grips = grips.find(@loops, @water.spots())
  if @grips.is_empty() { @knot = none }
  @untie_if_too_wide_for(@sky)
}

fn World.wring(edit self) {
  claim identical(@grips, old @grips) and identical(@bank, old @bank)
  claim (@water.rain.size > old @water.rain.size) == is_any_too_small(@grips, old @water)
  claim identical(@landed, old @landed) and @water.river == old @water.river
  claim @keeps_count_since(old self)

  // What `step` claims of the fresh rain, in terms of the vapor before the squeeze.
  claim every drop in @rain_since(old self) { is_wrung_by(@grips, old @water, drop) }
  claim every grip in @grips {
    @vapor_before(old self, grip) == water.vapor_inside(old @water.puffs, grip.noose)
  }

  claim if @grips is [grip] {
    @wrung - old @wrung == squeeze.drops_wrung(
      water.vapor_inside(old @water.puffs, grip.noose),
      grip.noose.room,
      grip.coils,
    )
  }

  // Each squeeze is that of a grip, with all of its coils.
  claim before Water.wring(_, noose, coils) {
    any grip in old @grips { identical(grip.noose, noose) and grip.coils == coils }
  }

  // A puff that no loop winds around keeps all its drops.
  claim @water.puffs.size == old @water.puffs.size
  claim every i, puff in old @water.puffs {
    @water.puffs[i].drops == puff.drops
      or any noose in @loops { noose.winds_around(puff.form.position) }
  }

  var most_coils = 0
  for done, grip in @grips {
    invariant identical(@water.spots(), old @water.spots())
    invariant @wrung >= old @wrung
      and @water.rain.size == old @water.rain.size + @wrung - old @wrung

    // A grip that's too small now was so at the start, since a squeeze only takes vapor away.
    invariant every drop in @water.rain[old @water.rain.size..] {
      is_wrung_by(@grips, old @water, drop)
    }

    invariant every other in @grips {
      water.vapor_inside(@water.puffs, other.noose)
          + water.rain_inside(@water.rain[old @water.rain.size..], other.noose)
        == water.vapor_inside(old @water.puffs, other.noose)
    }

    invariant if is_any_too_small(@grips[..done], old @water) {
      @water.rain.size > old @water.rain.size
    } else {
      identical(@water, old @water)
    }

    before = @water.rain.size
    spec earlier = @water.rain[old @water.rain.size..]
    @water.wring(grip.noose, grip.coils)

    // The fresh rain is that of the earlier grips, and then this one's.
    prove identical(@water.rain[old @water.rain.size..], earlier + @water.rain[before..])

    @wrung += @water.rain.size - before
    if @water.rain.size > before { most_coils = max(most_coils, grip.coils) }
  }

  if most_coils > 0 { @shower = Shower { time: @time, coils: most_coils } }
}

spec fn is_wrung_by(held: [Grip], all_water: Water, drop: Raindrop) -> Bool {
  any grip in held {
    grip.noose.winds_around(drop.position)
      and water.vapor_inside(all_water.puffs, grip.noose) > grip.noose.room
  }
}

spec fn is_any_too_small(held: [Grip], all_water: Water) -> Bool {
  held.any(grip => water.vapor_inside(all_water.puffs, grip.noose) > grip.noose.room)
}

fn free_puffs(all_water: Water, held: [Grip]) -> List<Int> {
  indexes = List.filled_by(all_water.puffs.size, index => index)
  indexes.filter(index => not held.any(grip => grip.caught.has(index)))
}

fn move_puffs(
  edit all_water: Water,
  held: [Grip],
  dragon: Dragon,
  sky: Sky,
  time: F64,
  seconds: F64,
) {
  before = copy all_water.puffs
  for index in free_puffs(all_water, held) {
    all_water.reshape_puff(index, puffs.drift(before[index], before, dragon, sky, time, seconds))
  }

  for grip in held {
    fullness = all_water.fullness(grip.noose)
    for index in grip.caught {
      all_water.reshape_puff(index, puffs.gather(before[index], before, grip, fullness, seconds))
    }
  }
}
