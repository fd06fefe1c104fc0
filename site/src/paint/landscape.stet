// The sky, the sun and the mountains. They never move, so they have a canvas of their own.
import browser
import random { Rng }
import ../motion/easing { mix }
import ../motion/sky { Sky }
import ../rules/plane { Point, point }
import ./brush { Color, Pen, rgb }

const haze = rgb(243, 205, 172)

// A row of peaks. `dip` is how much lower they are in the middle of the picture than at its sides.
data Range { color: Color, height: F64, width: F64, dip: F64, has_trees: Bool = false }

const ranges = [
  Range { color: rgb(150, 165, 172), height: 330, width: 100, dip: 0.35 },
  Range { color: rgb(92, 139, 152), height: 300, width: 92, dip: 0.55 },
  Range { color: rgb(44, 104, 120), height: 270, width: 86, dip: 0.75, has_trees: true },
  Range { color: rgb(19, 68, 80), height: 200, width: 96, dip: 0.98, has_trees: true },
]

const pine = "M-1 4V-5H-9Q-4-8-2-11H-7Q-3-14-1-17H-4L0-23L4-17H1Q3-14 7-11H2Q4-8 9-5H1V4Z"

const pagoda = "M-9 8V-9Q-16-8-20-14Q-11-14-7-19V-24Q-13-23-17-29Q-9-29-5-34V-38Q-11-37-14-43"
  + "Q-5-43-1-50L0-60L1-50Q5-43 14-43Q11-37 5-38V-34Q9-29 17-29Q13-23 7-24V-19Q11-14 20-14"
  + "Q16-8 9-9V8Z"

pub fn draw(pen: Pen, sky: Sky) {
  draw_air(pen, sky)
  var rng = random.new(11)
  for index, range in ranges {
    summits = draw_range(pen, sky, range, edit rng)
    if index == 2
        and summits.filter(top => 60.0 < top.x < sky.width - 60.0).min_by(top => top.y)
          is some(top) {
      stand(pen, pagoda, top, 1, range.color)
    }
  }
}

fn draw_air(pen: Pen, sky: Sky) {
  air = pen.create_linear_gradient(0, 0, 0, sky.surface(0))
  air.add_color_stop(0, "#173f5f")
  air.add_color_stop(0.32, "#32718b")
  air.add_color_stop(0.58, "#84aeaf")
  air.add_color_stop(0.8, "#f0d2a8")
  air.add_color_stop(1, "#f7b488")
  pen.fill_style = air
  pen.fill_rect(0, 0, sky.width, sky.height)

  sun = point(sky.width * 0.52, sky.surface(0) - 190.0)
  brush.glow(pen, sun, 420, rgb(255, 222, 170), 0.75)
  brush.disc(pen, sun, 62, "#fff0cf")
}

// Returns the top of each peak.
fn draw_range(pen: Pen, sky: Sky, range: Range, edit rng: Rng) -> List<Point> {
  var summits = List<Point>()
  var x = -range.width * rng.float()
  while x < sky.width + range.width {
    from_middle = min((x / sky.width - 0.52).abs() * 2.1, 1.0)
    height =
      range.height * mix(1.0 - range.dip, 1, from_middle.pow(1.5)) * mix(0.55, 1, rng.float())
    foot = point(x, sky.surface(0))
    ridge = ridge_line(foot, range.width * mix(0.9, 1.3, rng.float()), height, edit rng)
    draw_peak(pen, ridge, foot, height, range.color)
    if range.has_trees { plant_pines(pen, ridge, range.color, edit rng) }
    summits.push(ridge[ridge.size / 2])
    x += range.width * mix(0.8, 1.4, rng.float())
  }

  summits
}

// The outline of a limestone tower, which has a round top, steep sides and some crags.
fn ridge_line(foot: Point, width: F64, height: F64, edit rng: Rng) -> List<Point> {
  phase = rng.float() * 100.0
  lean = mix(-18, 18, rng.float())
  List.filled_by(61, i => {
    across = F64(i - 30) / 30.0
    rise = (1.0 - across * across) / (1.0 + (across.abs() * 1.9).pow(4))
    crags = (across * 11.0 + phase).sin() * 0.035 + (across * 27.0 + phase * 2.0).sin() * 0.012
    foot + point(across * width + lean * rise, -height * rise * (1.0 + crags))
  })
}

fn draw_peak(pen: Pen, ridge: [Point], foot: Point, height: F64, color: Color) {
  rock = pen.create_linear_gradient(0, foot.y - height, 0, foot.y)
  rock.add_color_stop(0.15, color.css())
  rock.add_color_stop(1, color.mix(haze, 0.15 + color.red / 190.0).css())
  brush.path(pen, ridge)
  pen.fill_style = rock
  pen.fill()

  // Folds in the rock echo the outline, as they do in a brush painting.
  for (from, to, depth) in [(12, 27, 0.16), (33, 46, 0.24), (17, 33, 0.42)] {
    brush.path(pen, ridge[from..to].map(edge => edge.mix(foot, depth)))
    brush.stroke(pen, haze.css(0.16), 1.4)
  }
}

fn plant_pines(pen: Pen, ridge: [Point], color: Color, edit rng: Rng) {
  for _ in 0..rng.below(4) {
    stand(pen, pine, ridge[rng.between(22, 38)], mix(0.55, 1, rng.float()), color)
  }
}

fn stand(pen: Pen, shape: Str, at: Point, size: F64, color: Color) {
  brush.placed(
    pen,
    at,
    point(1, 0),
    point(size, size),
    () => brush.fill_shape(pen, shape, color.css()),
  )
}
