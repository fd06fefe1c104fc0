// Strokes and colors that all the pictures use.
import browser
import math { tau }
import ../rules/plane { Point, angle_of }

pub type Pen = CanvasRenderingContext2D

// Red, green and blue are each from 0 to 255.
pub data Color { red: F64, green: F64, blue: F64 }
pub Color is vector

pub fn rgb(red: F64, green: F64, blue: F64) -> Color { Color { red, green, blue } }

pub fn Color.mix(self, other: Color, part: F64) -> Color { self + (other - self) * part }

pub fn Color.css(self, opacity: F64 = 1.0) -> Text {
  "rgb({@red.round()} {@green.round()} {@blue.round()} / {opacity.round_to(3)})"
}

expect rgb(0, 100, 255).mix(rgb(10, 0, 255), 0.5).css(0.25) == "rgb(5 50 255 / 0.25)"

// Begins a path that joins these points.
pub fn path(pen: Pen, points: [Point]) {
  pen.begin_path()
  for point in points { pen.line_to(point.x, point.y) }
}

pub fn move_to(pen: Pen, start: Point) { pen.move_to(start.x, start.y) }

pub fn line(pen: Pen, start: Point, end: Point) {
  move_to(pen, start)
  pen.line_to(end.x, end.y)
}

pub fn curve_to(pen: Pen, toward: Point, end: Point) {
  pen.quadratic_curve_to(toward.x, toward.y, end.x, end.y)
}

pub fn fill(pen: Pen, color: Str) {
  pen.fill_style = color
  pen.fill()
}

pub fn stroke(pen: Pen, color: Str, width: F64) {
  pen.stroke_style = color
  pen.line_width = width
  pen.stroke()
}

// These two draw a shape that's written as an SVG path.
pub fn fill_shape(pen: Pen, shape: Str, color: Str) {
  pen.fill_style = color
  pen.fill(Path2D(shape))
}

pub fn stroke_shape(pen: Pen, shape: Str, color: Str, width: F64) {
  pen.stroke_style = color
  pen.line_width = width
  pen.stroke(Path2D(shape))
}

pub fn disc(pen: Pen, center: Point, radius: F64, color: Str) {
  pen.begin_path()
  pen.arc(center.x, center.y, radius, 0, tau)
  fill(pen, color)
}

// A disc that fades to nothing at its edge.
pub fn glow(pen: Pen, center: Point, radius: F64, color: Color, opacity: F64) {
  light = pen.create_radial_gradient(center.x, center.y, 0, center.x, center.y, radius)
  light.add_color_stop(0, color.css(opacity))
  light.add_color_stop(0.5, color.css(opacity * 0.35))
  light.add_color_stop(1, color.css(0))
  pen.fill_style = light
  pen.fill_rect(center.x - radius, center.y - radius, radius * 2.0, radius * 2.0)
}

// Draws a picture with its origin at `at`, and its x axis along `facing`. A negative `scale.y`
// turns it over.
pub fn placed(pen: Pen, at: Point, facing: Point, scale: Point, draw: fn()) {
  pen.save()
  pen.translate(at.x, at.y)
  pen.rotate(angle_of(facing))
  pen.scale(scale.x, scale.y)
  draw()
  pen.restore()
}

// A level slice of the sky, such as the air or the river.
pub data Layer { top: F64, bottom: F64 }

pub fn Layer.is_near(self, spot: Point, reach: F64) -> Bool {
  @top - reach < spot.y < @bottom + reach
}

// Draws just the part of a picture that's in a layer.
pub fn within(pen: Pen, layer: Layer, width: F64, draw: fn()) {
  // A clip is far quicker if its edges lie between whole pixels.
  pixel = 1.0 / pen.get_transform().d
  (top, bottom) = ((layer.top / pixel).round() * pixel, (layer.bottom / pixel).round() * pixel)
  pen.save()
  pen.begin_path()
  pen.rect(0, top, width, bottom - top)
  pen.clip()
  draw()
  pen.restore()
}
