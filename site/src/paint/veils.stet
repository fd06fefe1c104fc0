// Dark patches behind the page's words, which keep them readable whatever flies by. They're painted
// on the canvas, and not by the style sheet, so that the pearl can shine in front of them.
import browser
import math { tau }
import ../motion/sky { Sky }
import ../rules/plane { Point, point }
import ./body { gold }
import ./brush { Pen }

// These are in the window's pixels, since the words don't shrink with the sky.
const margin = 5.0
const ring_radius = 30.0

pub fn draw(pen: Pen, sky: Sky, pearl: Point) {
  pixel = sky.width / F64(max(pen.canvas.client_width, 1))
  var covers_pearl = false
  pen.begin_path()
  for words in document.query_selector_all("h1, #hint, #harvests, .tally, footer") {
    box = words.get_bounding_client_rect()
    corner = (point(box.x, box.y) - margin) * pixel
    size = (point(box.width, box.height) + 2.0 * margin) * pixel
    pen.round_rect(corner.x, corner.y, size.x, size.y, 2.0 * margin * pixel)
    if pearl.max(corner).min(corner + size) == pearl { covers_pearl = true }
  }

  brush.fill(pen, "rgb(13 44 66 / 0.8)")

  // A few letters can hide all of the pearl, so a ring shows where it is.
  if covers_pearl {
    pen.begin_path()
    pen.arc(pearl.x, pearl.y, ring_radius * pixel, 0, tau)
    brush.stroke(pen, gold, 3.0 * pixel)
  }
}
