// Who leads the pearl, and where to.
import ../rules/plane { Point }
import ./easing
import ./pilot { Pilot }
import ./world { World }

// A pointer's place is kept as shares of the sky's width and height, so that it outlasts a resize.
type Leader = pilot(Pilot) | pointer(across: F64, down: F64) | nobody

pub type Reins {
  leader: Leader = :nobody,
  // While this finger has the pearl, the others are ignored.
  finger: Int? = none,
}

pub fn Reins.new() -> Reins { Reins {} }

pub fn Reins.is_piloted(self) -> Bool { @leader is :pilot(_) }

pub fn Reins.toggle_pilot(edit self) {
  @leader = if @is_piloted() { :nobody } else { :pilot(Pilot()) }
}

// A press takes the pearl from the pilot. `finger` is none for a mouse or a pen.
pub fn Reins.press(edit self, across: F64, down: F64, finger: Int?) {
  if @finger is none { @finger = finger }
  if @finger == finger { @leader = :pointer(across, down) }
}

// A move doesn't, or the pilot would stop as the mouse left the button that started it.
pub fn Reins.move(edit self, across: F64, down: F64, finger: Int?) {
  if not @is_piloted() { @press(across, down, finger) }
}

pub fn Reins.lift(edit self, finger: Int?) {
  if @finger == finger { @finger = none }
}

// Returns where the pearl should be after `seconds`.
pub fn Reins.lead(edit self, world: World, seconds: F64) -> Point {
  match edit @leader {
    :pilot(pilot) => pilot.fly(world, seconds)
    :pointer(across, down) =>
      world.pearl.mix(world.sky.at(across, down), easing.share(seconds, 0.02))
    :nobody => world.pearl
  }
}
