// How the dragon moves while it's tied. The stretch of its body that holds cloud keeps its shape,
// and swings from the head as a pendulum does. Only the neck and the tail bend.
import ../rules/grips { Grip }
import ../rules/loops { Loop }
import ../rules/plane { Point, distance, point }
import ../rules/water { Water }
import ./carry { Carry, is_pulled_tight }
import ./dragon { Dragon }
import ./easing
import ./ends { Ends }
import ./fence
import ./load { Load, Shift }
import ./pendulum { Pendulum }
import ./rooms { Rooms }

// The pearl's speed is averaged over about this many seconds, since a hand moves it in jerks.
const speed_lag = 0.25

// A head that's far behind is in a hurry, even if the pearl has stopped. Its speed shows that,
// since it strains harder the further it has to go, even while the load holds it back. Only one
// part in this many counts as haste, or a head that's waiting for a load to ease aside would fling
// it.
const strain_per_haste = 9.0

// A loop that swells grows by this share of its width in a second.
const swelling_rate = 0.15

pub type Knot {
  pendulum: Pendulum = Pendulum(),
  ends: Ends = Ends(),
  rooms: Rooms,
  // This follows the pearl, and is further behind it the faster that goes.
  trail: Point,
  // Whether the loops had been pulled tight when they were tied.
  is_tight: Bool,
}

pub fn Knot.new(held: [Grip], water: Water, snout: Point, pearl: Point) -> Knot {
  Knot {
    rooms: Rooms(held),
    trail: pearl,
    is_tight: held.all(grip => is_pulled_tight(grip, water, snout)),
  }
}

// How fast the pearl has lately gone, leaving out all that it did before the knot was tied.
fn Knot.pearl_speed(self, pearl: Point) -> F64 { distance(@trail, pearl) / speed_lag }

fn Knot.carry(self, pearl: Point) -> Carry { Carry.of(@pearl_speed(pearl), @is_tight) }

// Moves the dragon and the cloud that it holds. `load` and `nooses` are as they were found before
// the puffs last moved.
pub fn Knot.tow(
  edit self,
  edit dragon: Dragon,
  edit water: Water,
  load: Load,
  nooses: [Loop],
  pearl: Point,
  air: Point,
  seconds: F64,
) {
  // The puffs and the loops settle with each other first, while those are still in one place.
  carry = @carry(pearl)
  fence.keep_in(edit water, load, nooses)
  if carry.swells(load.fullness) { @swell(edit dragon, edit water, load, seconds) }
  before = dragon.body()
  fence.nudge_aside(edit water, load, before, carry, air, seconds)

  // Then all of that swings as one, and last the loose ends catch up.
  @trail = @trail.mix(pearl, easing.share(seconds, speed_lag))
  snout = dragon.haul(seconds, pearl)
  haste = max(@pearl_speed(pearl), dragon.speed / strain_per_haste)
  shift = @pendulum.swing(before, snout, load, water, air, haste, seconds)
  load.move(edit dragon, edit water, shift)
  @ends.pose(edit dragon, water, @rooms, before, pearl, air.y, seconds)
}

fn Knot.swell(self, edit dragon: Dragon, edit water: Water, load: Load, seconds: F64) {
  if not load.rooms.all(room => @rooms.may_swell_from(room)) { return }
  growth = point(1.0 + swelling_rate * seconds, 0)
  load.move(edit dragon, edit water, Shift { from: load.cloud, to: load.cloud, turn: growth })
}

// Puts out any puff that has got into the loops and can't come along. Call this once everything has
// moved, with the loops as they now are.
pub fn Knot.shed_strays(
  self,
  edit water: Water,
  load: Load,
  nooses: [Loop],
  pearl: Point,
  air: Point,
) {
  fence.put_out(edit water, load, nooses, @carry(pearl), air)
}

// Takes the load to its place in a sky of a new shape, as a whole. The pearl and the free puffs are
// in theirs already.
pub fn Knot.rescale(
  edit self,
  edit dragon: Dragon,
  edit water: Water,
  load: Load,
  stretch: Point,
  pearl: Point,
  air: Point,
) {
  @trail *= stretch
  var shift = Shift { from: load.cloud, to: load.cloud * stretch }
  shift.to += load.way_back(water, shift, air)
  load.move(edit dragon, edit water, shift)
  @shed_strays(edit water, load, loops.find(dragon.body()), pearl, air)
}
