// Tells a click or a tap on the pearl from a drag. Distances here are in the window's pixels.
import ../rules/plane { Point, distance }

// A finger has to land this near the pearl.
const finger_reach = 44.0

// The pearl follows a mouse, so one that's this near has only got a frame or two ahead of it.
const mouse_reach = 150.0

// A press that strays further than this is a drag. A quick click may go further, since the mouse
// often hasn't stopped.
const slop = 12.0
const quick_slop = 40.0
const quick_seconds = 0.15

// `finger` is none for a mouse or a pen, and `time` is in seconds.
pub data Touch { spot: Point, finger: Int?, time: F64 }

// A press on the pearl that hasn't been let go.
pub type Tap { start: Touch, strayed: F64 = 0.0 }

pub fn Tap.on(pearl: Point, touch: Touch) -> Tap? {
  reach = if touch.finger is none { mouse_reach } else { finger_reach }
  if distance(touch.spot, pearl) <= reach { Tap { start: touch } } else { none }
}

pub fn Tap.follow(edit self, touch: Touch) {
  if touch.finger == @start.finger { @strayed = max(@strayed, distance(touch.spot, @start.spot)) }
}

// Whether letting go here makes it a click or a tap.
pub fn Tap.ends_at(self, touch: Touch) -> Bool {
  is_quick = touch.finger is none and touch.time - @start.time < quick_seconds
  strayed = max(@strayed, distance(touch.spot, @start.spot))
  touch.finger == @start.finger and strayed <= (if is_quick { quick_slop } else { slop })
}
