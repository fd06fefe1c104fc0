// Puts the pictures together, on two canvases that lie one over the other.
import browser
import ../motion/scenery { Scenery }
import ../motion/sky { Sky }
import ../motion/world { World }
import ./body { Flutter }
import ./brush { Pen }
import ./clouds
import ./head
import ./knots
import ./landscape
import ./paddies
import ./river
import ./veils
import ./wonders

// More pixels than this would slow the frames for little gain.
const most_pixels = 4_200_000.0

// `back` is painted when the window or its screen changes, and `front` on every frame.
pub data Canvases { back: Pen, front: Pen }

pub fn Canvases.find() -> Canvases? {
  back = document.element("canvas#landscape")
  front = document.element("canvas#sky")
  Canvases { back: try back.get_context("2d"), front: try front.get_context("2d") }
}

// Sizes the canvases for a window, and scales their pens so that they draw in the sky's units.
pub fn Canvases.fit(self, sky: Sky, width: F64, height: F64, pixel_ratio: F64) {
  sharpness = min(pixel_ratio, (most_pixels / (width * height)).sqrt())
  for pen in [@back, @front] {
    pen.canvas.width = (width * sharpness).ceil()
    pen.canvas.height = (height * sharpness).ceil()
    pen.scale(F64(pen.canvas.width) / sky.width, F64(pen.canvas.height) / sky.height)
    pen.line_cap = :round
    pen.line_join = :round
  }

  landscape.draw(@back, sky)
}

pub fn Canvases.draw(self, world: World, scenery: Scenery) {
  @front.clear_rect(0, 0, world.sky.width, world.sky.height)
  wonders.draw_rainbow(@front, world.sky, scenery.rainbow)
  @draw_river(world, scenery)
  @draw_air(world, scenery)
}

fn Canvases.draw_river(self, world: World, scenery: Scenery) {
  (pen, surface, time) = (@front, world.surface(), world.time)
  paddies.draw(pen, world)
  for leap in scenery.leaps { wonders.draw_leap(pen, leap, surface, time) }
  river.draw(pen, @back.canvas, world.sky, surface, time)
  paddies.draw_reflections(pen, world)
  for ripple in scenery.ripples { wonders.draw_ripple(pen, ripple, surface, time) }
  for lotus, bloom in scenery.blooms {
    wonders.draw_lotus(pen, lotus, bloom, world.sky, surface, time)
  }
}

fn Canvases.draw_air(self, world: World, scenery: Scenery) {
  (pen, time) = (@front, world.time)
  flutter = Flutter(world.dragon, time)
  knots.draw_beams(pen, world)
  for grip in world.grips { clouds.draw_grip(pen, grip) }
  clouds.draw(pen, world.water.puffs, time)
  for lantern in scenery.lanterns {
    wonders.draw_lantern(pen, lantern, world.sky, world.surface(), time)
  }

  body.draw(pen, world.dragon, flutter)
  clouds.draw_rain(pen, world.water.rain)
  clouds.draw_spill(pen, world.water.puffs, time)
  if scenery.bolt is some(bolt) { wonders.draw_bolt(pen, bolt, time) }
  knots.draw_knot(pen, world)
  knots.draw_marks(pen, world)
  head.draw(pen, world.dragon, flutter)
  veils.draw(pen, world.sky, world.pearl)
  head.draw_pearl(pen, world.pearl, time)
}
