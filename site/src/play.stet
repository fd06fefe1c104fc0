// The page's state, and the loop that moves and paints it.
import browser
import viewport
import ./motion/advice { Advice }
import ./motion/reins { Arrow, Reins }
import ./motion/scenery { Scenery }
import ./motion/sky { Sky }
import ./motion/spray { Spray }
import ./motion/taps { Tap, Touch }
import ./motion/world { World }
import ./paint/scene { Canvases }
import ./rules/plane { point }
import ./sound

// A hidden tab gets no frames, so a longer gap than this counts as this many seconds.
const longest_frame = 0.1

var world = World(Sky.for_window(viewport.width, viewport.height), Random.below(1_000_000))
var scenery = Scenery()
var spray = Spray(@world)
var reins = Reins()
var tap: Tap? = none
var pixel_ratio = window.device_pixel_ratio

// How many times the browser has handed back a canvas that it had lost.
var restorations = 0
pub var is_paused = false
pub var advice = Advice.no_catch

pub live is_piloted = @reins.is_piloted()
pub live cloud_drops = @world.water.cloud()
pub live rain_drops = @world.water.rain.size
pub live river_drops = @world.water.river
pub live terraces = @world.bank.terraces
pub live harvests = @world.bank.harvests
pub live terrace_reach = @world.sky.terrace_reach()

// How much of the window's height the river takes up.
pub live river_percent = (100.0 - 100.0 * @world.surface() / @world.sky.height).round_to(2)

// The page opens with a show, unless the person has asked for less motion.
task begin_show {
  if not Window.matches_media("(prefers-reduced-motion: reduce)") { @reins.toggle_pilot() }
}

// The advice changes only now and then, so that there's time to read it.
task advise {
  loop {
    await sleep(400ms)
    @advice = Advice.of(@world)
  }
}

pub fn toggle_pause() { @is_paused = not @is_paused }

pub fn toggle_pilot() {
  @reins.toggle_pilot()
  @is_paused = false
  @tap = none
  if @is_piloted and @world.is_tied() { toggle_knot() }
}

pub fn toggle_knot() {
  if @is_paused { return }
  @world.toggle_knot()
  @advice = Advice.of(@world)
}

pub fn release_all() {
  @reins.release_all()
  @tap = none
}

pub fn press(event: PointerEvent) {
  // A press that takes the pearl or ends a pause does nothing more.
  may_tap = event.button == 0 and not @is_paused and not @is_piloted
  @is_paused = false
  @reins.press(event.x / event.width, event.y / event.height, finger_of(event))
  if not @reins.is_held_by(finger_of(event)) { return }
  pearl = @world.pearl * (event.width / @world.sky.width)
  @tap = if may_tap { Tap.on(pearl, touch_of(event)) } else { none }
}

pub fn follow(event: PointerEvent) {
  @reins.move(event.x / event.width, event.y / event.height, finger_of(event))
  if edit @tap is some(begun) { begun.follow(touch_of(event)) }
}

pub fn lift(event: PointerEvent) {
  if @tap is some(begun) and begun.ends_at(touch_of(event)) { toggle_knot() }
  let_go(event)
}

pub fn let_go(event: PointerEvent) {
  if @reins.is_held_by(finger_of(event)) { @tap = none }
  @reins.lift(finger_of(event))
}

fn touch_of(event: PointerEvent) -> Touch {
  Touch { spot: point(event.x, event.y), finger: finger_of(event), time: event.time_stamp / 1000.0 }
}

fn finger_of(event: PointerEvent) -> Int? {
  if event.touch { event.id } else { none }
}

pub fn press_key(event: KeyEvent) {
  // With a modifier, an arrow is one of the browser's own shortcuts.
  if event.alt or event.ctrl or event.meta { return }
  arrow = arrow_of(event) else return
  event.prevent_default()

  // The key was already down when the button was pressed, so the button is the later wish.
  if event.repeat and (@is_paused or @is_piloted) { return }
  @is_paused = false
  @reins.hold(arrow)
}

pub fn release_key(event: KeyEvent) {
  if arrow_of(event) is some(arrow) { @reins.release(arrow) }
}

fn arrow_of(event: KeyEvent) -> Arrow? { Arrow.all.first_where(arrow => arrow.key == event.key) }

// The page never hears of a key that's let go in another window.
task release_on_blur {
  loop {
    await Window.wait_for(["blur"])
    release_all()
  }
}

// A window that moves to another screen may keep its size, and then there's no resize to hear.
task watch_screen {
  loop {
    await sleep(250ms)
    @pixel_ratio = window.device_pixel_ratio
  }
}

task animate {
  restart on viewport.width, viewport.height, @pixel_ratio, @restorations, @is_paused

  // The counts move with their terraces, and have to be in place before their veils are painted.
  @world.resize(Sky.for_window(viewport.width, viewport.height))
  @spray.resize(@world)
  await next_draw()
  canvases = Canvases.find() else return

  // A canvas that's restored is blank, and its pen has forgotten its scale.
  for pen in [canvases.back, canvases.front, canvases.depths] {
    pen.canvas.on_contextrestored(_ => @restorations += 1)
  }

  canvases.fit(@world.sky, F64(max(viewport.width, 1)), F64(max(viewport.height, 1)), @pixel_ratio)
  canvases.draw(@world, @scenery, @spray)

  var last_frame = await Window.next_frame()
  while not @is_paused {
    now = await Window.next_frame()
    advance(min((now - last_frame) / 1000.0, longest_frame))
    last_frame = now
    canvases.draw(@world, @scenery, @spray)
  }

  // The listeners last only as long as this task.
  await until not @is_paused
}

fn advance(seconds: F64) {
  if @reins.reaches_for_knot(@world) { toggle_knot() }
  @world.advance(seconds, @reins.lead(@world, seconds))
  news = @scenery.follow(@world, seconds) + @spray.follow(@world, seconds)
  sound.accompany(news, @world.dragon.speed, @world.water.rain.size)
}
