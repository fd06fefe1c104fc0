// Puts the pictures together, on two canvases that lie one over the other.
import browser
import ../motion/scenery { Scenery }
import ../motion/sky { Sky }
import ../motion/spray { Spray }
import ../motion/world { World }
import ../rules/water { total_drops }
import ./body { Flutter }
import ./brush { Layer, Pen }
import ./clouds
import ./head
import ./knots
import ./landscape
import ./paddies
import ./river
import ./veils
import ./wonders

// More pixels than this would slow the frames for little gain.
const most_pixels = 4_200_000.0

// `back` is painted when the canvases are fitted, and `front` on every frame. `depths` isn't on the
// page: what's under water is tinted there, and then copied to the front.
pub data Canvases { back: Pen, front: Pen, depths: Pen }

pub fn Canvases.find() -> Canvases? {
  back = document.element("canvas#landscape")
  front = document.element("canvas#sky")
  Canvases {
    back: try back.get_context("2d"),
    front: try front.get_context("2d"),
    depths: try document.create_element("canvas").get_context("2d"),
  }
}

// Sizes the canvases for a window, and scales their pens so that they draw in the sky's units.
pub fn Canvases.fit(self, sky: Sky, width: F64, height: F64, pixel_ratio: F64) {
  sharpness = min(pixel_ratio, (most_pixels / (width * height)).sqrt())
  (across, down) = ((width * sharpness).ceil(), (height * sharpness).ceil())

  // The depths need only the rows that a full river would cover.
  dry_rows = (down * sky.surface(F64(total_drops)) / sky.height).floor()
  for (pen, top) in [(@back, 0.0), (@front, 0.0), (@depths, dry_rows)] {
    pen.canvas.width = across
    pen.canvas.height = down - top
    pen.translate(0, -top)
    pen.scale(across / sky.width, down / sky.height)
    pen.line_cap = :round
    pen.line_join = :round
  }

  landscape.draw(@back, sky)
}

pub fn Canvases.draw(self, world: World, scenery: Scenery, spray: Spray) {
  @front.clear_rect(0, 0, world.sky.width, world.sky.height)
  wonders.draw_rainbow(@front, world.sky, scenery.rainbow)
  @draw_river(world, scenery, spray)
  @draw_air(world, scenery, spray)
}

fn Canvases.draw_river(self, world: World, scenery: Scenery, spray: Spray) {
  (pen, surface, time) = (@front, world.surface(), world.time)
  paddies.draw(pen, world)
  for leap in scenery.leaps { wonders.draw_leap(pen, leap, surface, time) }
  river.draw(pen, @back.canvas, world.sky, surface, time)
  @draw_depths(world)
  paddies.draw_reflections(pen, world)
  for ripple in scenery.ripples { wonders.draw_ripple(pen, ripple, surface, time) }
  for ripple in spray.ripples { wonders.draw_ripple(pen, ripple, surface, time) }
  for lotus, bloom in scenery.blooms {
    wonders.draw_lotus(pen, lotus, bloom, world.sky, surface, time)
  }
}

// Paints the part of the dragon that's under water, and lays it in the river.
fn Canvases.draw_depths(self, world: World) {
  (pen, sky) = (@depths, world.sky)

  // A knot's tassels and glow reach a little further than a leg.
  lowest = body.lowest(world.dragon) + (if world.is_tied() { 20.0 } else { 0.0 })
  layer = Layer { top: world.surface(), bottom: lowest }
  if layer.bottom <= layer.top { return }
  flutter = Flutter(world.dragon, world.time)
  brush.within(pen, layer, sky.width, () => {
    pen.clear_rect(0, 0, sky.width, sky.height)
    body.draw(pen, world.dragon, flutter, layer)
    knots.draw_knot(pen, world)
    head.draw(pen, world.dragon, flutter, layer)
    river.tint(pen, sky, world.surface())
  })

  // A copy is quickest pixel for pixel.
  brush.within(@front, layer, sky.width, () => {
    @front.reset_transform()
    @front.draw_image(pen.canvas, 0, @front.canvas.height - pen.canvas.height)
  })
}

fn Canvases.draw_air(self, world: World, scenery: Scenery, spray: Spray) {
  (pen, time, width) = (@front, world.time, world.sky.width)
  air = Layer { top: 0, bottom: world.surface() }
  flutter = Flutter(world.dragon, time)
  knots.draw_beams(pen, world)
  for grip in world.grips { clouds.draw_grip(pen, grip) }
  clouds.draw(pen, world.water.puffs, time)
  for lantern in scenery.lanterns {
    wonders.draw_lantern(pen, lantern, world.sky, world.surface(), time)
  }

  brush.within(pen, air, width, () => body.draw(pen, world.dragon, flutter, air))
  clouds.draw_rain(pen, world.water.rain)
  clouds.draw_spill(pen, world.water.puffs, time)
  if scenery.bolt is some(bolt) { wonders.draw_bolt(pen, bolt, time) }
  brush.within(pen, air, width, () => knots.draw_knot(pen, world))
  knots.draw_marks(pen, world)
  brush.within(pen, air, width, () => head.draw(pen, world.dragon, flutter, air))
  brush.within(pen, air, width, () => river.draw_droplets(pen, spray.droplets))
  veils.draw(pen, world.sky, world.pearl)
  head.draw_pearl(pen, world.pearl, time)
}
