// Clouds, mist and rain.
import browser
import math { tau }
import ../motion/easing { ramp }
import ../rules/grips { Grip }
import ../rules/plane { Point, direction, point }
import ../rules/water { Form, Puff, Raindrop }
import ./brush { Color, Pen, rgb }

// Each part of a puff has one color in fair weather, and another in a storm.
table Part | fair: Color        | stormy: Color {
  light    | rgb(255, 250, 238) | rgb(98, 102, 142)
  shade    | rgb(240, 216, 203) | rgb(58, 60, 99)
  line     | rgb(206, 163, 152) | rgb(176, 184, 226)
}

fn Part.color(self, gloom: F64) -> Text { @fair.mix(@stormy, gloom).css() }

// A puff as it's drawn.
data Billow { center: Point, radius: F64, quirk: F64, gloom: F64 }

// This goes behind the dragon. Squeezed puffs swell outward, and show between the coils.
pub fn draw(pen: Pen, puffs: [Puff], time: F64) {
  for puff in puffs {
    if puff.form.haze > 0.0 { draw_mist(pen, puff.form, time) }
  }

  thick = puffs.filter(puff => puff.form.haze < 1.0)
  draw_billows(
    pen,
    thick.map(puff => billow(puff.form, puff.form.bulge, 1.0 - puff.form.haze.pow(2), time)),
  )
}

// This goes in front of the dragon, where the middle of a squeezed cloud spills over the coils.
pub fn draw_spill(pen: Pen, puffs: [Puff], time: F64) {
  pressed = puffs.filter(puff => puff.form.pressure > 0.1)
  draw_billows(
    pen,
    pressed.map(
      puff => billow(puff.form, plane.origin, 0.58 * ramp(puff.form.pressure, 0.1, 0.8), time)
    ),
  )
}

// A puff breathes when it's free, and quivers when it's pressed.
fn billow(form: Form, offset: Point, size: F64, time: F64) -> Billow {
  phase = form.quirk * 40.0
  swell = 1.0
    + (time * 0.9 + phase).sin() * 0.035
    + (0.2 + (time * 15.0 + phase).sin() * 0.05) * form.pressure
  Billow {
    center: form.position + offset,
    radius: form.radius * size * swell,
    quirk: form.quirk,
    gloom: form.gloom,
  }
}

// All the edges come first, so that puffs that touch share one outline. Old puffs lie over new
// ones.
fn draw_billows(pen: Pen, billows: [Billow]) {
  for one in billows { draw_lobes(pen, one, one.center, 1.6, Part.line) }
  for one in reverse billows {
    draw_lobes(pen, one, one.center, 0, Part.shade)
    draw_lobes(pen, one, one.center - point(0, one.radius * 0.1), one.radius * -0.1, Part.light)
    if one.quirk > 0.25 { draw_curl(pen, one) }
  }
}

// A large lobe with a small one on each side, all grown by `margin`.
fn draw_lobes(pen: Pen, billow: Billow, center: Point, margin: F64, part: Part) {
  tilt = billow.quirk * 0.5 - 0.25
  pen.begin_path()
  for (x, y, size) in [(0.0, 0.0, 0.88), (-0.68, 0.2 + tilt, 0.5), (0.7, 0.2 - tilt, 0.46)] {
    lobe = center + point(x, y) * billow.radius
    radius = size * billow.radius + margin
    pen.move_to(lobe.x + radius, lobe.y)
    pen.arc(lobe.x, lobe.y, radius, 0, tau)
  }

  brush.fill(pen, part.color(billow.gloom))
}

const curl = "M-24 8C-30-10-16-23 0-22C16-21 22-5 13 5C6 12-8 9-8-1C-8-8 2-10 4-4"

fn draw_curl(pen: Pen, billow: Billow) {
  size = billow.radius / 42.0
  scale = point(if billow.quirk > 0.62 { size } else { -size }, size)
  brush.placed(pen, billow.center, direction((billow.quirk * 50.0).sin() * 0.5), scale, () => {
    brush.stroke_shape(pen, curl, Part.line.color(billow.gloom), 1.8)
  })
}

// Mist is a soft patch, with some threads that waver as it rises.
fn draw_mist(pen: Pen, form: Form, time: F64) {
  brush.glow(pen, form.position, form.radius * 1.7 + 1.0, Part.light.fair, 0.55 * form.haze)
  for thread in [-1.0, 0.0, 1.0] {
    brush.path(pen, List.filled_by(13, step => {
      along = F64(step - 6) / 6.0
      phase = time * 1.3 + thread * 2.0 + form.quirk * tau
      x = along * (1.0 - thread.abs() * 0.35) + phase.sin() * 0.25
      form.position + point(x, thread * 0.3 + (along * 4.0 + phase).sin() * 0.07) * form.radius
    }))

    brush.stroke(pen, Part.light.fair.css(0.3 * form.haze), 4)
  }
}

// A wash of light shows that a loop has closed on something.
pub fn draw_grip(pen: Pen, grip: Grip) {
  brush.path(pen, grip.noose.corners)
  brush.fill(pen, "rgb(255 226 150 / 0.2)")
}

// Every drop in the ledger's rain is drawn. Its dark edge shows against the pale horizon.
pub fn draw_rain(pen: Pen, rain: [Raindrop]) {
  pen.begin_path()
  for drop in rain { teardrop(pen, drop, 3.2) }
  brush.stroke(pen, "rgb(30 100 170 / 0.6)", 1.6)
  brush.fill(pen, "#aee0ff")
}

// Adds a drop to the path, with a tail that's longer the faster it goes.
pub fn teardrop(pen: Pen, drop: Raindrop, radius: F64) {
  tail = drop.position - drop.velocity * 0.04
  angle = plane.angle_of(drop.velocity)
  brush.move_to(pen, tail)
  pen.arc(drop.position.x, drop.position.y, radius, angle - 1.7, angle + 1.7)
  pen.line_to(tail.x, tail.y)
}
