// The dragon's head, and the pearl that it chases. The head's shapes face right, with the tip of
// the snout at the origin.
import browser
import math { pi }
import ../motion/dragon { Dragon }
import ../rules/plane { Point, direction, point }
import ./body { Flutter, cream, deep_jade, gold, ink, jade, red }
import ./brush { Layer, Pen, rgb }

const size = 1.25

const skull = "M-64-6C-66-20-54-27-43-24C-36-28-29-24-27-17C-22-12-16-12-12-15C-8-23 3-21 3-11"
  + "C4-5 1-2-4-2C-14 0-26-3-35 4C-38 15-54 19-61 11Z"

const fangs = "M-9-3L-6 6L-3-3ZM-17-2L-15 3L-12-2ZM-25-1L-23 4L-20-2Z"
const brow = "M-27-19C-31-30-42-32-55-33C-50-28-48-22-44-21C-39-24-32-23-27-19Z"
const ear = "M-52-15C-58-24-68-25-77-22C-71-13-62-9-52-15Z"
const antler = "M-46-23C-54-38-70-46-92-46M-58-36Q-58-46-65-54M-74-44Q-78-52-85-57"
const creases = "M-44-4C-54-7-57 6-49 8C-44 9-43 2-48 2M-24-9Q-21-6-17-8M-3-13Q-7-15-7-10"

// These have the jaw's hinge at the origin.
const jaw = "M-8-2C6 3 20 2 33 2C38 4 36 10 30 10C18 11 4 16-12 11Z"
const lower_fangs = "M27 3L31-5L33 3ZM18 3L21-2L23 3Z"
const tongue = "M2 0Q14-6 22-2T38-5"

pub fn draw(pen: Pen, dragon: Dragon, flutter: Flutter, layer: Layer) {
  nape = dragon.joints[body.neck].position
  if not layer.is_near(nape, body.longest_lock) { return }
  facing = (dragon.snout() - nape).normalize_or_zero()

  // The head never gets quite flat as it rolls over.
  roll = max(dragon.rolls[0].abs(), 0.5).copysign(dragon.rolls[0])
  brush.placed(pen, nape + facing * 62.0, facing, point(size, size * roll), () => {
    draw_mane(pen, flutter)
    draw_jaw(pen, flutter)
    brush.stroke_shape(pen, antler, ink, 6.4)
    brush.stroke_shape(pen, antler, cream, 4)
    draw_face(pen, flutter.time)
    draw_whisker(pen, flutter, -1)
    draw_whisker(pen, flutter, 1)
  })
}

fn inked(pen: Pen, shape: Str, color: Str) {
  brush.fill_shape(pen, shape, color)
  brush.stroke_shape(pen, shape, ink, 1.3)
}

fn draw_mane(pen: Pen, flutter: Flutter) {
  for (color, length) in [(jade, 58.0), (gold, 38.0)] {
    for lock in [-3.0, 3.0, -2.0, 2.0, -1.0, 1.0] {
      way = direction(pi + lock * 0.3 + flutter.angle(lock + length))
      pen.begin_path()
      body.flame(
        pen,
        point(-52, -3.0 - lock * 2.0),
        way * (length - lock.abs() * 4.0),
        0.27.copysign(lock),
      )
      brush.fill(pen, color)
      brush.stroke(pen, deep_jade, 1.1)
    }
  }
}

// The mouth opens wider as the dragon flies faster.
fn draw_jaw(pen: Pen, flutter: Flutter) {
  gape = 0.16 + 0.28 * flutter.wind + (flutter.time * 2.0).sin() * 0.04
  brush.placed(pen, point(-41, 3), direction(gape), point(1, 1), () => {
    pen.begin_path()
    for x in [8.0, 17.0, 26.0] {
      body.flame(pen, point(x, 8), direction(2.2 + flutter.angle(x)) * 20.0, -0.35)
    }

    brush.fill(pen, jade)
    brush.stroke(pen, deep_jade, 1.1)
    brush.stroke_shape(pen, tongue, "#ff8f8a", 3)
    inked(pen, lower_fangs, "white")
    inked(pen, jaw, cream)
  })
}

fn draw_face(pen: Pen, time: F64) {
  inked(pen, fangs, "white")
  inked(pen, skull, red)
  brush.stroke_shape(pen, creases, gold, 1.5)
  inked(pen, ear, "#ff8a55")

  is_blinking = time.floor_mod(4.3) > 4.16
  if is_blinking {
    brush.stroke_shape(pen, "M-42-16Q-36-11-30-15", ink, 1.8)
  } else {
    brush.disc(pen, point(-36, -15.5), 6.2, "#fffbe8")
    brush.stroke(pen, ink, 1.3)
    brush.disc(pen, point(-34.3, -15.2), 3.4, "#27100f")
    brush.disc(pen, point(-35.4, -16.5), 1.1, "white")
  }

  inked(pen, brow, gold)
}

fn draw_whisker(pen: Pen, flutter: Flutter, side: F64) {
  var tip = point(-4, -8.0 + side * 2.0)
  pen.begin_path()
  for step in 0..20 {
    pen.line_to(tip.x, tip.y)
    along = F64(step)
    sweep = pi - side * 2.1 * (-along * 0.2).exp()
    tip += direction(sweep + flutter.angle(along * 0.4 + side) * along * 0.2) * 5.5
  }

  brush.stroke(pen, cream, 1.5)
}

pub fn draw_pearl(pen: Pen, pearl: Point, time: F64) {
  brush.glow(pen, pearl, 58.0 + (time * 3.0).sin() * 6.0, rgb(255, 236, 170), 0.85)
  pen.begin_path()
  for tongue_of_fire in 0..6 {
    way = direction(time * 1.3 + F64(tongue_of_fire) * pi / 3.0)
    body.flame(pen, pearl + way * 8.0, way * 15.0, 0.5)
  }

  brush.fill(pen, gold)
  brush.disc(pen, pearl, 12, "#f3d9e6")
  brush.stroke(pen, "#b9792f", 1.2)
  brush.disc(pen, pearl - 1.5, 9.5, "#fff8f0")
  brush.disc(pen, pearl - 4.0, 3.5, "white")
}
