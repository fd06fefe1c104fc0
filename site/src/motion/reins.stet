// Who leads the pearl, and where to.
import ../rules/plane { Point, origin, point }
import ./easing
import ./pilot { Pilot }
import ./world { World }

// A pointer's place is kept as shares of the sky's width and height, so that it outlasts a resize.
type Leader = pilot(Pilot) | pointer(across: F64, down: F64) | arrows(velocity: Point)

pub table Arrow | key: Str     | way: Point {
  left          | "ArrowLeft"  | point(-1, 0)
  right         | "ArrowRight" | point(1, 0)
  up            | "ArrowUp"    | point(0, -1)
  down          | "ArrowDown"  | point(0, 1)
}

// The pearl takes a while to reach this speed, which rounds four arrows into a circle.
const arrow_speed = 620.0

pub type Reins {
  leader: Leader = :arrows(origin),
  held: Set<Arrow> = Set(),
  // While this finger has the pearl, the others are ignored.
  finger: Int? = none,
}

pub fn Reins.new() -> Reins { Reins {} }

pub fn Reins.is_piloted(self) -> Bool { @leader is :pilot(_) }

pub fn Reins.toggle_pilot(edit self) {
  @leader = if @is_piloted() { :arrows(origin) } else { :pilot(Pilot()) }
}

// A press takes the pearl from the pilot. `finger` is none for a mouse or a pen.
pub fn Reins.press(edit self, across: F64, down: F64, finger: Int?) {
  if @finger is none { @finger = finger }
  if @finger == finger { @leader = :pointer(across, down) }
}

pub fn Reins.is_held_by(self, finger: Int?) -> Bool { @finger == finger }

// A move doesn't, or the pilot would stop as the mouse left the button that started it.
pub fn Reins.move(edit self, across: F64, down: F64, finger: Int?) {
  if not @is_piloted() { @press(across, down, finger) }
}

pub fn Reins.lift(edit self, finger: Int?) {
  if @finger == finger { @finger = none }
}

pub fn Reins.hold(edit self, arrow: Arrow) {
  @held.add(arrow)
  if @leader is not :arrows(_) { @leader = :arrows(origin) }
}

pub fn Reins.release(edit self, arrow: Arrow) { @held.swap_remove(arrow) }

pub fn Reins.release_all(edit self) {
  @held = Set()
  @finger = none
}

pub fn Reins.reaches_for_knot(self, world: World) -> Bool {
  @leader is :pilot(pilot) and pilot.reaches_for_knot(world)
}

// Returns where the pearl should be after `seconds`.
pub fn Reins.lead(edit self, world: World, seconds: F64) -> Point {
  match edit @leader {
    :pilot(pilot) => pilot.fly(world, seconds)
    :pointer(across, down) =>
      world.pearl.mix(world.sky.at(across, down), easing.share(seconds, 0.02))
    :arrows(velocity) => {
      var way = origin
      for arrow in @held { way += arrow.way }
      velocity = velocity.mix(way.normalize_or_zero() * arrow_speed, easing.share(seconds, 0.22))
      world.pearl + velocity * seconds
    }
  }
}
