// The rice terraces. Each is drawn 160 wide, with the middle of its foot at the origin.
import browser
import math { tau }
import ../motion/easing { mix, ramp }
import ../motion/sky { Sky }
import ../motion/world { World }
import ../rules/plane { Point, point }
import ../rules/terraces { Terrace, ripe_drops }
import ./brush { Color, Pen, rgb }

const earth = rgb(182, 136, 96)
const green = rgb(104, 186, 96)
const gold = rgb(250, 204, 72)
const stone = rgb(104, 84, 70)
const shadow = rgb(36, 48, 50)

// One level field, on top of its wall. `depth` is how far it bows out toward the river.
data Paddy { center: Point, reach: F64, depth: F64 }

const wall_height = 6.5

// These go from the lowest to the highest, and each hides the back of the one before.
const paddies = [
  Paddy { center: point(0, -16), reach: 80, depth: 10 },
  Paddy { center: point(-6, -31), reach: 66, depth: 10 },
  Paddy { center: point(3, -45), reach: 54, depth: 9 },
  Paddy { center: point(-5, -58), reach: 39, depth: 8 },
  Paddy { center: point(3, -70), reach: 25, depth: 6 },
]

const hut = "M-6 0V-9H6V0Z"
const door = "M-2 0V-6H2V0Z"
const thatch = "M-12-8Q-4-10 0-17Q4-10 12-8Q0-6-12-8Z"

// The height that the terraces stand at. It's the river's surface, unless the window is so short
// that the style sheet has to lift them over the ledger.
pub fn foot(pen: Pen, world: World) -> F64 {
  top = document.element("ol#terraces").get_bounding_client_rect().y
  min(top * world.sky.height / F64(max(pen.canvas.client_height, 1)), world.surface())
}

pub fn draw(pen: Pen, world: World) {
  (size, level) = (size_in(world.sky), foot(pen, world))
  for terrace in world.bank.terraces {
    brush.placed(pen, point(world.sky.x_of(terrace), level), point(1, 0), point(size, size), () => {
      draw_terrace(pen, terrace, (world.surface() - level) / size, world.time)
    })
  }
}

pub fn draw_reflections(pen: Pen, world: World) {
  size = size_in(world.sky)
  for terrace in world.bank.terraces {
    at = point(world.sky.x_of(terrace), world.surface())
    brush.placed(pen, at, point(1, 0), point(size, -0.4 * size), () => {
      for tier, paddy in paddies {
        pen.global_alpha = 0.3 - 0.05 * F64(tier)
        draw_paddy(pen, paddy, crop_color(terrace, tier))
      }
    })
  }
}

fn size_in(sky: Sky) -> F64 { sky.terrace_reach() / 100.0 * sky.width / 80.0 }

fn draw_terrace(pen: Pen, terrace: Terrace, footing: F64, time: F64) {
  if terrace.is_ripe() { brush.glow(pen, point(0, -44), 110, rgb(255, 226, 140), 0.6) }
  pen.fill_style = stone.mix(shadow, 0.55).css()
  pen.fill_rect(-80, -11, 160, 11.0 + footing)
  for tier, paddy in paddies {
    draw_paddy(pen, paddy, crop_color(terrace, tier))
    draw_stones(pen, paddy)
    draw_rice(pen, paddy, growth(terrace, tier), crop_color(terrace, tier), time)
  }

  brush.placed(pen, point(6, -70), point(1, 0), point(1, 1), () => {
    brush.fill_shape(pen, hut, "#f3e2c0")
    brush.fill_shape(pen, door, "#5c3a2a")
    brush.fill_shape(pen, thatch, "#8c3b2e")
  })
}

// How tall a paddy's rice is, from 0 to 1. The lowest sprouts first.
fn growth(terrace: Terrace, tier: Int) -> F64 {
  ramp(F64(terrace.drops), F64(tier) * 18.0, 70.0 + F64(tier) * 22.0)
}

// The last of the gold comes with the last drop, so that a ripe terrace can't be mistaken.
fn crop_color(terrace: Terrace, tier: Int) -> Color {
  if terrace.is_ripe() { return gold }
  yellowing = 0.7 * ramp(F64(terrace.drops), 170, F64(ripe_drops))
  earth.mix(green, growth(terrace, tier)).mix(gold, yellowing)
}

// A place on a paddy's rim, which follows the lie of the hill. `turn` is from 0 to 0.5 in front.
fn Paddy.rim(self, turn: F64) -> Point {
  angle = turn * tau
  bow = 1.0 + 0.3 * (angle * 3.0 + @reach).sin()
  @center + point(angle.cos() * @reach, angle.sin() * @depth * bow)
}

fn draw_paddy(pen: Pen, paddy: Paddy, color: Color) {
  rim = List.filled_by(33, step => paddy.rim(F64(step) / 32.0))
  front = rim[..17]
  brush.path(
    pen,
    front + front.reversed().map(spot => point(spot.x, min(spot.y + wall_height, 0.0))),
  )
  wall = pen.create_linear_gradient(-paddy.reach, 0, paddy.reach, 0)
  lit = stone.mix(color, 0.25)
  wall.add_color_stop(0, lit.mix(shadow, 0.6).css())
  wall.add_color_stop(0.6, lit.css())
  wall.add_color_stop(1, lit.mix(shadow, 0.35).css())
  pen.fill_style = wall
  pen.fill()

  brush.path(pen, rim)
  brush.fill(pen, color.css())
  brush.stroke(pen, color.mix(rgb(255, 240, 205), 0.45).css(), 1.1)
}

fn draw_stones(pen: Pen, paddy: Paddy) {
  count = (paddy.reach / 4.0).to_int_clamped()
  pen.begin_path()
  for index in 1..count {
    spot = paddy.rim(0.5 * F64(index) / F64(count)) + point(0, 2.4 + F64(index % 2) * 2.2)
    brush.line(pen, spot - point(1.4, 0), spot + point(1.4, 0))
  }

  brush.stroke(pen, "rgb(236 205 165 / 0.28)", 1.6)
}

// Each tuft is three blades, which lean with the breeze. Bare earth has only their furrow.
fn draw_rice(pen: Pen, paddy: Paddy, height: F64, color: Color, time: F64) {
  count = (paddy.reach / 3.6).to_int_clamped()
  pen.begin_path()
  for index in 0..count {
    turn = (1.0 - 2.0 * (F64(index) + 0.5) / F64(count)).acos() / tau
    root = paddy.rim(turn).mix(paddy.center, 0.05) - point(0, 1.2 + F64(index % 2) * 1.4)
    lean = (time * 1.6 + root.x * 0.06).sin() * 1.3
    for blade in [-2.4, 0.0, 2.4] {
      tip = point(blade + lean, blade.abs() * 0.6 - 8.0) * height
      brush.line(pen, root, root + tip + point(blade * 0.5 * (1.0 - height), 0))
    }
  }

  brush.stroke(pen, color.mix(shadow, 0.45).css(), mix(1, 1.9, height))
  brush.stroke(pen, color.mix(rgb(255, 250, 200), 0.35).css(height), 0.9)
}
