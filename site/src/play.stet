// The page's state, and the loop that moves and paints it.
import viewport
import ./motion/easing
import ./motion/sky { Sky }
import ./motion/world { World }
import ./paint/scene { Canvases }

// A hidden tab gets no frames, so a longer gap than this counts as this many seconds.
const longest_frame = 0.1

var world = World(Sky.for_window(viewport.width, viewport.height), Random.below(1_000_000))

// Where the pearl is wanted, as shares of the sky's width and height.
var aim: (F64, F64)? = none

// While one finger has the pearl, the others are ignored.
var finger: Int? = none

pub fn press(event: PointerEvent) {
  if event.touch and @finger is none { @finger = event.id }
  follow(event)
}

pub fn follow(event: PointerEvent) {
  if event.touch and @finger != event.id { return }
  @aim = (event.x / event.width, event.y / event.height)
}

pub fn lift(event: PointerEvent) {
  if @finger == event.id { @finger = none }
}

task animate {
  restart on viewport.width, viewport.height

  await next_draw()
  canvases = Canvases.find() else return
  @world.resize(Sky.for_window(viewport.width, viewport.height))
  canvases.fit(@world.sky, F64(max(viewport.width, 1)), F64(max(viewport.height, 1)))
  canvases.draw(@world)

  var last_frame = await Window.next_frame()
  loop {
    now = await Window.next_frame()
    advance(min((now - last_frame) / 1000.0, longest_frame))
    last_frame = now
    canvases.draw(@world)
  }
}

fn advance(seconds: F64) {
  goal = @aim.map(((across, down)) => @world.sky.at(across, down)) else @world.pearl
  @world.advance(seconds, @world.pearl.mix(goal, easing.share(seconds, 0.02)))
}

pub live cloud_drops = @world.water.cloud()
pub live rain_drops = @world.water.rain.size
pub live river_drops = @world.water.river
