// The cord that shows that the dragon is tied, and the mark where its rain would land.
import browser
import math { tau }
import ../motion/world { World }
import ../rules/plane { Point, direction, origin, point }
import ./body { gold, ink }
import ./brush { Pen, rgb }
import ./paddies

const pointer = "M0 0L-13-24Q0-17 13-24Z"

// Draw this behind the clouds and the dragon.
pub fn draw_beams(pen: Pen, world: World) {
  load = world.load() else return
  for x in world.marks() {
    foot = point(x, world.surface())

    // A beam of light comes down to the mark, and fades toward the cloud.
    beam = pen.create_linear_gradient(0, min(load.cloud.y, foot.y - 200.0), 0, foot.y)
    beam.add_color_stop(0, "rgb(255 240 190 / 0)")
    beam.add_color_stop(1, "rgb(255 240 190 / 0.4)")
    pen.fill_style = beam
    pen.fill_rect(x - 9.0, 0, 18, foot.y)
  }
}

// These go in front of the body, since the load may hang right over them.
pub fn draw_marks(pen: Pen, world: World) {
  for x in world.marks() {
    brush.placed(pen, point(x, paddies.foot(pen, world)), point(1, 0), point(1.3, 1.3), () => {
      pen.begin_path()
      pen.ellipse(0, 3, 30.0 + (world.time * 4.0).sin() * 3.0, 7, 0, 0, tau)
      brush.stroke(pen, ink, 5)
      brush.stroke(pen, gold, 3)
      brush.stroke_shape(pen, pointer, ink, 3)
      brush.fill_shape(pen, pointer, gold)
    })
  }
}

const bow = "M0 0C-20-30-46-22-38-6C-34 3-14 3 0 0C14 3 34 3 38-6C46-22 20-30 0 0"
  + "C-12-14-12-34 0-34C12-34 12-14 0 0"

const boss = "M0-13L13 0L0 13L-13 0Z"
const weave = "M-4.3-8.7L8.7 4.3M-8.7-4.3L4.3 8.7M4.3-8.7L-8.7 4.3M8.7-4.3L-4.3 8.7"
const tassel = "M-3 26H3L8 54Q0 58-8 54Z"

// A gold cord binds the tied loops, and is knotted where the neck leaves them.
pub fn draw_knot(pen: Pen, world: World) {
  load = world.load() else return
  coils = world.dragon.body()[load.first..=load.last]
  pen.begin_path()
  for index in 3..coils.size - 1 by 5 {
    across = (coils[index + 1] - coils[index - 1]).normalize_or_zero().rotate(direction(1.2))
    reach = across * body.radius_at(load.first + index)
    brush.line(pen, coils[index] - reach, coils[index] + reach)
  }

  brush.stroke(pen, ink, 6.5)
  brush.stroke(pen, gold, 4)

  brush.glow(pen, coils[0], 80, rgb(255, 226, 140), 0.7)
  brush.placed(pen, coils[0], point(1, 0), point(1.15, 1.15), () => {
    for side in [-1.0, 1.0] {
      sway = side * 0.3 + (world.time * 2.6 + side).sin() * 0.16
      brush.placed(pen, origin, direction(sway), point(1, 1), () => {
        cord(pen, "M0 0V28")
        brush.stroke_shape(pen, tassel, ink, 2.6)
        brush.fill_shape(pen, tassel, gold)
      })
    }

    cord(pen, bow)
    brush.stroke_shape(pen, boss, ink, 2.6)
    brush.fill_shape(pen, boss, gold)
    brush.stroke_shape(pen, weave, "#b9792f", 1.3)
  })
}

fn cord(pen: Pen, shape: Str) {
  brush.stroke_shape(pen, shape, ink, 7.5)
  brush.stroke_shape(pen, shape, gold, 5)
}
