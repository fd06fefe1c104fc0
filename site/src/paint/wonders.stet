// Draws the scenery that answers the rain.
import browser
import math { pi, tau }
import ../motion/easing { mix, ramp }
import ../motion/scenery { Bolt, Lantern, Leap, Ripple }
import ../motion/sky { Sky }
import ../rules/plane { direction, origin, point }
import ./brush { Pen, rgb }

const spectrum = [
  rgb(170, 120, 255), rgb(80, 160, 255), rgb(100, 235, 150), rgb(255, 240, 110), rgb(255, 165, 80),
  rgb(255, 95, 105),
]

pub fn draw_rainbow(pen: Pen, sky: Sky, brightness: F64) {
  if brightness < 0.01 { return }
  center = point(sky.width * 0.52, sky.surface(0))
  radius = min(sky.height * 0.62, sky.width * 0.8)
  bands =
    pen.create_radial_gradient(center.x, center.y, radius - 50.0, center.x, center.y, radius + 50.0)
  bands.add_color_stop(0, spectrum[0].css(0))
  for index, color in spectrum {
    bands.add_color_stop(F64(index + 1) / 7.0, color.css(0.6 * brightness))
  }

  bands.add_color_stop(1, spectrum[5].css(0))

  pen.begin_path()
  pen.arc(center.x, center.y, radius, pi, tau)
  pen.stroke_style = bands
  pen.line_width = 100
  pen.stroke()

  // This rubs out its feet, so it has to be the first thing on the canvas.
  feet = pen.create_linear_gradient(0, center.y - 400.0, 0, center.y - 110.0)
  feet.add_color_stop(0, "transparent")
  feet.add_color_stop(1, "black")
  pen.global_composite_operation = :destination_out
  pen.stroke_style = feet
  pen.stroke()
  pen.global_composite_operation = :source_over
}

pub fn draw_ripple(pen: Pen, ripple: Ripple, surface: F64, time: F64) {
  age = ramp(time - ripple.start, 0, ripple.life())
  radius = (2.0 + age.sqrt() * 26.0) * (0.6 + ripple.nearness) * ripple.size
  pen.begin_path()
  pen.ellipse(ripple.x, surface + 4.0 + ripple.nearness * 30.0, radius, radius * 0.2, 0, 0, tau)
  brush.stroke(pen, rgb(235, 250, 255).css(0.7 * (1.0 - age)), 1.3)
}

const carp = "M20 1C14-9-4-10-15 0L-27-5Q-22 3-24 11L-14 4C-2 5 12 9 20 1ZM4-6L-6-12L-7-4Z"
const carp_patch = "M10-5Q1-8-5-5Q-2 3 7 2Z"

// Draw this before the river, which hides each end of the leap.
pub fn draw_leap(pen: Pen, leap: Leap, surface: F64, time: F64) {
  along = ramp(time - leap.start, 0, scenery.leap_life) * 2.0 - 1.0
  at = point(
    leap.x + leap.way * along * 70.0,
    surface - scenery.leap_height + along * along * 105.0,
  )
  brush.placed(pen, at, point(leap.way * 70.0, along * 210.0), point(1, leap.way), () => {
    brush.fill_shape(pen, carp, "#ff8a3c")
    brush.fill_shape(pen, carp_patch, "#fff3e0")
    brush.disc(pen, point(14, -0.5), 1.3, "#27100f")
  })
}

// These are shares of the width, in the order that the lotuses open.
const lotus_places = [0.59, 0.27, 0.81, 0.42, 0.07, 0.72, 0.17, 0.93]
const petal = "M0 0C-11-7-10-22 0-33C10-22 11-7 0 0Z"
const lily_pad = "M2 2L16 9C-8 13-34 9-34 2C-34-7 34-7 34 2Q34 6 25 8Z"

pub fn draw_lotus(pen: Pen, lotus: Int, bloom: F64, sky: Sky, surface: F64, time: F64) {
  bob = (time * 1.4 + F64(lotus) * 2.0).sin()
  at = point(lotus_places[lotus] * sky.width, surface + 16.0 + F64(lotus % 3) * 9.0 + bob * 1.5)
  brush.placed(pen, at, direction(bob * 0.03), point(1, 1), () => {
    if bloom > 0.01 {
      brush.glow(pen, point(0, -14), 64, rgb(255, 200, 200), 0.55 * bloom)
    }

    brush.fill_shape(pen, lily_pad, "#38977c")
    brush.stroke_shape(pen, lily_pad, "#14544f", 1.2)

    size = mix(0.55, 1.15, bloom)
    for place in [-3.0, 3.0, -2.0, 2.0, -1.0, 1.0, 0.0] {
      pink = rgb(255, 226, 232).mix(rgb(244, 130, 165), place.abs() / 3.0)
      brush.placed(
        pen,
        origin,
        direction(place * mix(0.04, 0.42, bloom)),
        point(size, size),
        () => {
          brush.fill_shape(pen, petal, rgb(190, 150, 165).mix(pink, bloom).css())
          brush.stroke_shape(pen, petal, "#a8456f", 0.9)
        },
      )
    }
  })
}

// The flash stays near its cloud, and never lights the whole window.
pub fn draw_bolt(pen: Pen, bolt: Bolt, time: F64) {
  brightness = ramp(time - bolt.start, scenery.bolt_life, 0)
  if brightness == 0.0 { return }
  brush.glow(pen, bolt.path[0], 170, rgb(235, 230, 255), 0.8 * brightness)
  brush.path(pen, bolt.path)
  brush.stroke(pen, rgb(190, 175, 255).css(0.45 * brightness), 13)
  brush.stroke(pen, rgb(255, 253, 230).css(brightness.sqrt()), 4)
}

const lantern_paper = "M-7 14C-11 4-15-6-13-12C-10-21 10-21 13-12C15-6 11 4 7 14Q0 17-7 14Z"
const lantern_ribs = "M-3 15Q-8-8-4-18M3 15Q8-8 4-18M-7 14Q0 17 7 14"

pub fn draw_lantern(pen: Pen, lantern: Lantern, sky: Sky, surface: F64, time: F64) {
  age = ramp(time - lantern.start, 0, scenery.lantern_life)
  if age == 0.0 { return }
  phase = time * 1.1 + lantern.nearness * 40.0
  rise = age * mix(0.75, 1.1, lantern.nearness) * surface
  at = point(lantern.across * sky.width + phase.sin() * age * 50.0, surface - 50.0 - rise)
  size = mix(0.8, 1.35, lantern.nearness)
  brush.placed(pen, at, direction(phase.cos() * 0.12), point(size, size), () => {
    pen.global_alpha = ramp(age, 0, 0.04) * ramp(age, 1, 0.8)
    brush.glow(pen, origin, 46, rgb(255, 190, 100), 0.8)
    brush.fill_shape(pen, lantern_paper, "#ff7a45")
    brush.glow(pen, point(0, 6), 16.0 + (phase * 9.0).sin(), rgb(255, 246, 190), 1)
    brush.stroke_shape(pen, lantern_ribs, "rgb(150 45 25 / 0.55)", 1.1)
  })
}
