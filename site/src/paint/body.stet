// The dragon's body, fins, legs and tail.
import browser
import ../motion/dragon { Dragon, joint_count }
import ../motion/easing { mix, ramp }
import ../motion/spine
import ../rules/plane { Point, direction, point }
import ./brush { Layer, Pen }

pub const red = "#e2432e"
pub const ink = "#5c1519"
pub const gold = "#ffc857"
pub const cream = "#ffe9b8"
pub const jade = "#46d6b8"
pub const deep_jade = "#0e6f6a"

// The joints before this one are under the head.
pub const neck = 4

// The body is drawn from the tail in pieces of this many joints, so that wherever it crosses
// itself, the strand nearer the head lies on top.
const piece_size = 8

// The head and the tail reach no further than the first from their roots, and no fin or leg
// further than the second from a joint.
pub const longest_lock = 130.0
const longest_limb = 60.0

const hips = [16, 56, 104]

// A cut across the body. `up` points to the back, as long as `roll` is positive.
data Rib { index: Int, center: Point, tailward: Point, up: Point, radius: F64, roll: F64 }

// A place on the rib, from -1 at one edge to 1 at the other.
fn Rib.at(self, across: F64) -> Point { @center + @up * (@radius * across) }

// How the loose parts wave. They wave further in a stronger wind, which is from 0 to 1.
pub data Flutter { time: F64, wind: F64 }

pub fn Flutter.new(dragon: Dragon, time: F64) -> Flutter {
  Flutter { time, wind: ramp(dragon.pull, 0, 900) }
}

pub fn Flutter.angle(self, phase: F64) -> F64 {
  (@time * 4.0 - phase).sin() * 0.16 + (@time * 19.0 - phase * 1.7).sin() * 0.2 * @wind
}

// No part of the dragon is drawn further down than this.
pub fn lowest(dragon: Dragon) -> F64 {
  depths = dragon.joints.map(joint => joint.position.y)
  ends = max(depths[neck], depths[joint_count - 2]) + longest_lock
  max(ends, (depths.max() else panic("there are no joints")) + longest_limb)
}

// This leaves out the pieces that can't reach the layer.
pub fn draw(pen: Pen, dragon: Dragon, flutter: Flutter, layer: Layer) {
  ribs = List.filled_by(joint_count, index => rib_at(dragon, index))
  tip = ribs[joint_count - 2]
  if layer.is_near(tip.center, longest_lock) { draw_tail(pen, tip, flutter) }
  for piece in reverse 0..(joint_count - neck - 1).ceil_div(piece_size) {
    first = neck + piece * piece_size

    // Each piece overlaps the last, so that no seam shows.
    stretch = ribs[first..min(first + piece_size + 2, joint_count)]
    if not stretch.any(rib => layer.is_near(rib.center, longest_limb)) { continue }
    draw_piece(pen, stretch, flutter)
    for hip in hips {
      if first <= hip < first + piece_size { draw_leg(pen, ribs[hip], flutter) }
    }
  }
}

fn rib_at(dragon: Dragon, index: Int) -> Rib {
  tailward = spine.tangent(dragon.joints, index)
  Rib {
    index,
    center: dragon.joints[index].position,
    tailward,
    up: point(-tailward.y, tailward.x),
    radius: radius_at(index),
    roll: dragon.rolls[index],
  }
}

pub fn radius_at(index: Int) -> F64 {
  along = F64(index) / F64(joint_count)
  mix(13, 16.5, ramp(along, 0.03, 0.12)) * mix(1, 0.2, ramp(along, 0.25, 1).pow(2.2))
}

fn draw_piece(pen: Pen, ribs: [Rib], flutter: Flutter) {
  draw_fins(pen, ribs[..min(piece_size, ribs.size)], flutter)
  band(pen, ribs, _ => (-1.0, 1.0))
  brush.fill(pen, red)
  band(pen, ribs, rib => (rib.roll * 0.72 - 0.28, rib.roll * 0.72 + 0.28))
  brush.fill(pen, "#b92a27")
  draw_scales(pen, ribs)
  draw_belly(pen, ribs)
  for edge in [-1.0, 1.0] {
    brush.path(pen, ribs.map(rib => rib.at(edge)))
    brush.stroke(pen, ink, 1.8)
  }
}

// Begins a path around a stripe that runs along the body, between two places on each rib.
fn band(pen: Pen, ribs: [Rib], edges: fn(Rib) -> (F64, F64)) {
  one_side = ribs.map(rib => rib.at(edges(rib).0))
  other_side = ribs.map(rib => rib.at(edges(rib).1))
  brush.path(pen, one_side + other_side.reversed())
}

// The belly narrows to nothing as the body rolls, and comes back on the other side.
fn draw_belly(pen: Pen, ribs: [Rib]) {
  for side in [-1.0, 1.0] {
    if ribs.all(rib => rib.roll * side >= 0.0) { continue }
    band(pen, ribs, rib => (side, belly_line(rib, side)))
    brush.fill(pen, cream)
    pen.begin_path()
    for rib in ribs { brush.line(pen, rib.at(side), rib.at(belly_line(rib, side))) }
    brush.stroke(pen, "#d98c3f", 1.2)
  }
}

fn belly_line(rib: Rib, side: F64) -> F64 { side * (1.0 - 0.6 * max(0.0, -rib.roll * side)) }

fn draw_scales(pen: Pen, ribs: [Rib]) {
  pen.begin_path()
  for rib in ribs {
    for (row, stagger) in [(-0.36, 0.0), (0.24, 7.0)] {
      across = row + rib.roll * 0.3 + 0.06
      shift = rib.tailward * stagger
      brush.move_to(pen, rib.at(across - 0.3) + shift)
      tip = rib.at(across) + shift + rib.tailward * (rib.radius * 0.65)
      brush.curve_to(pen, tip, rib.at(across + 0.3) + shift)
    }
  }

  brush.stroke(pen, "#ff9d55", 1.2)
}

fn draw_fins(pen: Pen, ribs: [Rib], flutter: Flutter) {
  pen.begin_path()
  for rib in ribs {
    if rib.index % 2 == 1 { continue }
    lean = rib.roll.sign() * (0.85 - 0.25 * flutter.wind + flutter.angle(F64(rib.index) * 0.4))
    length = (12.0 + rib.radius * (1.3 + 0.35 * (F64(rib.index) * 0.5).sin())) * rib.roll.abs()
    flame(
      pen,
      rib.at(rib.roll * 0.5),
      rib.tailward.rotate(direction(lean)) * length,
      rib.roll * 0.42,
    )
  }

  brush.fill(pen, jade)
  brush.stroke(pen, deep_jade, 1.3)
}

// Adds a pointed lock to the path, as for a fin or a mane. `bow` is how far it bellies to one side,
// as a share of its length.
pub fn flame(pen: Pen, root: Point, reach: Point, bow: F64) {
  side = point(-reach.y, reach.x) * bow
  brush.move_to(pen, root + side * 0.6)
  brush.curve_to(pen, root + reach * 0.5 + side, root + reach)
  brush.curve_to(pen, root + reach * 0.5, root - side * 0.7 + reach * 0.15)
}

fn draw_tail(pen: Pen, rib: Rib, flutter: Flutter) {
  for lock in [-3.0, 3.0, -2.0, 2.0, -1.0, 1.0, 0.0] {
    way = rib.tailward.rotate(direction(lock * 0.23 + flutter.angle(lock * 0.7)))
    pen.begin_path()
    flame(
      pen,
      rib.center - rib.tailward * 8.0,
      way * (92.0 - lock.abs() * 13.0),
      0.16.copysign(lock),
    )
    brush.fill(pen, if lock.abs() == 1.0 or lock.abs() == 3.0 { jade } else { gold })
    brush.stroke(pen, deep_jade, 1.2)
  }
}

const leg = "M8-3C11 7 2 14-6 18C-8 22-6 27-3 31L-10 35C-16 29-19 20-16 13C-13 8-11 3-10-3"
const claws = "M-3 29Q8 29 10 39Q3 33-4 35Q0 41-4 47Q-5 39-9 36Q-15 38-17 44Q-20 34-11 31Z"

fn draw_leg(pen: Pen, rib: Rib, flutter: Flutter) {
  paddle = (flutter.time * 3.0 + F64(rib.index)).sin() * 0.35 + flutter.wind * 0.6
  facing = (-rib.tailward).rotate(direction(paddle * rib.roll))
  size = rib.radius / 15.0
  brush.placed(pen, rib.at(-0.3 * rib.roll), facing, point(size, size * rib.roll), () => {
    brush.fill_shape(pen, leg, red)
    brush.stroke_shape(pen, leg, ink, 1.6)
    brush.fill_shape(pen, claws, gold)
    brush.stroke_shape(pen, claws, ink, 1.2)
  })
}
