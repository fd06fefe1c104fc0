// The river, with the landscape mirrored in it.
import browser
import ../motion/sky { Sky }
import ../motion/spray { Droplet }
import ../rules/plane { Point, point }
import ./brush { Pen }
import ./clouds

const strip_height = 2.5
const strip_count = 30

pub fn draw(pen: Pen, landscape: HTMLCanvasElement, sky: Sky, surface: F64, time: F64) {
  pen.fill_style = "#4f8f9b"
  pen.fill_rect(0, surface, sky.width, sky.height - surface)
  draw_reflection(pen, landscape, sky, surface, time)

  depths = pen.create_linear_gradient(0, surface, 0, sky.height)
  depths.add_color_stop(0, "rgb(52 140 155 / 0.4)")
  depths.add_color_stop(0.45, "rgb(18 82 105 / 0.85)")
  depths.add_color_stop(1, "rgb(9 38 60)")
  pen.fill_style = depths
  pen.fill_rect(0, surface, sky.width, sky.height - surface)

  brush.path(pen, [point(0, surface), point(sky.width, surface)])
  brush.stroke(pen, "rgb(255 240 215 / 0.6)", 1.5)
  draw_current(pen, sky, surface, time)
}

// Washes all that's on the canvas with the river's color, and lines it with foam at the surface.
pub fn tint(pen: Pen, sky: Sky, surface: F64) {
  wash = pen.create_linear_gradient(0, surface, 0, surface + 100.0)
  wash.add_color_stop(0, "rgb(225 248 250 / 0.9)")
  wash.add_color_stop(0.04, "rgb(45 165 190 / 0.36)")
  wash.add_color_stop(1, "rgb(45 135 185 / 0.36)")
  pen.global_composite_operation = :source_atop
  pen.fill_style = wash
  pen.fill_rect(0, surface, sky.width, sky.height - surface)
  pen.global_composite_operation = :source_over
}

// Each strip shows a slice from further up the landscape, and wavers from side to side.
fn draw_reflection(pen: Pen, landscape: HTMLCanvasElement, sky: Sky, surface: F64, time: F64) {
  pixels = F64(landscape.height) / sky.height
  for strip in 0..strip_count {
    depth = F64(strip) * strip_height
    waver = (depth * 0.31 - time * 1.7).sin() * (1.0 + depth * 0.07)
    top = (surface - (depth + strip_height) * 2.6) * pixels
    pen.global_alpha = 1.0 - F64(strip) / F64(strip_count)
    pen.draw_image(
      landscape,
      0,
      top,
      landscape.width,
      strip_height * pixels,
      waver - 8.0,
      surface + depth,
      sky.width + 16.0,
      strip_height,
    )
  }

  pen.global_alpha = 1
}

// Little waves drift downstream, and the nearer ones are larger and faster.
fn draw_current(pen: Pen, sky: Sky, surface: F64, time: F64) {
  pen.begin_path()
  for wave in 0..44 {
    nearness = (F64(wave) * 0.618).floor_mod(1)
    x = (F64(wave * wave) * 97.0 + time * (8.0 + nearness * 22.0)).floor_mod(sky.width + 120.0)
      - 100.0
    y = surface + 7.0 + nearness * nearness * (sky.height - surface)
    length = 12.0 + nearness * 26.0
    lift = (time * 1.5 + F64(wave)).sin() * (1.5 + nearness * 3.0)
    pen.move_to(x, y)
    pen.bezier_curve_to(x + length, y - lift, x + length, y + lift, x + length * 2.0, y)
  }

  brush.stroke(pen, "rgb(215 240 240 / 0.2)", 1.4)
}

// River water is greener than rain. Its dark edge shows against the pale horizon.
pub fn draw_droplets(pen: Pen, droplets: [Droplet]) {
  pen.begin_path()
  for droplet in droplets { clouds.teardrop(pen, droplet.drop, droplet.radius) }
  brush.stroke(pen, "rgb(25 115 135 / 0.6)", 1.6)
  brush.fill(pen, "#d2f8f4")
}
