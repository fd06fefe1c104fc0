// Whether the dragon is idle, and so throws no spray. This goes by its pearl. Its own speed is no
// guide: a tail can lash for long after the head has stopped, and a resize makes the head lurch.
import ../rules/plane { Point, distance }
import ./easing { ramp }
import ./world { World }

// It's idle once its pearl has stayed within `tremble` of one place for this many seconds, which is
// time for the head to cross the sky.
const seconds_to_idle = 1.5
const tremble = 10.0

// The pearl has been near `place` for `still_for` seconds.
pub type Idling { place: Point, still_for: F64, was_tied: Bool }

// A dragon that's first seen is idle, wherever it is.
pub fn Idling.new(world: World) -> Idling {
  Idling { place: world.pearl, still_for: seconds_to_idle, was_tied: world.is_tied() }
}

// Makes it idle at once, unless it already was.
pub fn Idling.restart(edit self, world: World) {
  self = Idling { ..Idling(world), still_for: max(@still_for, seconds_to_idle) }
}

// Call this each time that the world has advanced.
pub fn Idling.follow(edit self, world: World, seconds: F64) {
  // A load drops as it's tied, though the pearl stays still.
  is_roused = distance(world.pearl, @place) > tremble or (world.is_tied() and not @was_tied)
  @still_for += seconds
  if is_roused { (@place, @still_for) = (world.pearl, 0.0) }
  @was_tied = world.is_tied()
}

pub fn Idling.is_idle(self) -> Bool { @still_for >= seconds_to_idle }

pub fn Idling.seconds_idle(self) -> F64 { max(0.0, @still_for - seconds_to_idle) }

// This is 1 while the dragon is led, and dies away to 0 by the time that it's idle.
pub fn Idling.vigor(self) -> F64 { ramp(@still_for, seconds_to_idle, seconds_to_idle / 2.0) }
