// These read the picture back from the page. In the usual window, a pixel is 9/8 of the sky's unit.
import test_tabs { BrowserTab, TestColor, becomes_true, css, open_blank_tab, wait }
import ../page { click_at, ledger, open_calm_sky }
import ../rules/plane { direction, point }
import ./pixels { colors_in, is_fin, is_just, is_mist, is_pearl, is_red, pixel, row_of }

with test_tabs

// How far the tallest fin on the hump at x = 235 stands above the back under its tip. The body
// ripples too, so it isn't enough to see that a fin has moved.
fn fin_height(tab: BrowserTab) -> Int {
  var back = 490, height = 0
  for x in reverse 205..255 {
    back -= 2
    while not is_red(pixel(tab, F64(x), F64(back))) and back < 560 { back += 1 }
    for above in height + 1..=(if height == 0 { 12 } else { height + 3 }) {
      if is_fin(pixel(tab, F64(x), F64(back - above))) { height = above }
    }
  }

  height
}

test "the fins rise and fall on the back of a dragon that's hovering" {
  set_time_limit(3m)
  tab = open_calm_sky(frame_rate: 10)
  var lowest = 100, highest = 0
  for _ in 0..9 {
    wait(200ms)
    height = fin_height(tab)
    (lowest, highest) = (min(lowest, height), max(highest, height))
  }

  // A fin of 30 pixels that swings by 0.16 each way rises by 7. A stiff one seems to by 2.
  expect lowest > 12 and highest >= lowest + 5
}

// How far down the window the mist is, between the leftmost cloud and the river.
fn mist_depth(tab: BrowserTab) -> Int? {
  var rows = List<Int>()
  for x in 60..340 by 20 {
    for y in 370..680 by 10 {
      if is_mist(pixel(tab, F64(x), F64(y))) { rows.push(y) }
    }
  }

  if rows.size < 4 { none } else { rows.sum() / rows.size }
}

test "mist appears on the river, and rises slowly toward a cloud" {
  set_time_limit(3m)
  tab = open_calm_sky(frame_rate: 10)
  wait(300ms)
  expect mist_depth(tab) is none

  // The river is at 684. On its way up, the mist passes behind the dragon.
  wait(1500ms)
  expect mist_depth(tab) is some(630..=680)
  wait(4500ms)
  expect mist_depth(tab) is some(480..=560)
  wait(1500ms)
  expect mist_depth(tab) is some(400..=479)
}

// The color at this angle and distance from the rainbow's center, in a window of 640 by 400.
fn along_rainbow(tab: BrowserTab, degrees: Int, radius: F64) -> TestColor {
  spot = point(332.8, 356) + direction(F64(degrees).to_radians()) * radius
  pixel(tab, spot.x, spot.y)
}

// At how many of 19 places along the top of its arc the rainbow's bands show, in their order.
fn rainbow_places(tab: BrowserTab) -> Int {
  var places = 0
  for degrees in 225..=315 by 5 {
    blue = along_rainbow(tab, degrees, 238.4)
    green = along_rainbow(tab, degrees, 244.8)
    red = along_rainbow(tab, degrees, 263.8)
    is_sheer = [blue, green, red].all(band => 60 < band.a < 170)
    if is_sheer
        and blue.b > 200
        and blue.r < 140
        and green.g > 200
        and red.r > 230
        and red.g < 150 {
      places += 1
    }
  }

  places
}

test "a rainbow appears once the dragon has wrung out enough to open the last lotus" {
  set_time_limit(3m)

  // A small window is quicker to paint. In a smaller one, the advice's veil covers the rainbow.
  tab = open_blank_tab()
  tab.resize(640, 400)
  tab.set_frame_rate(10)
  tab.visit("/")
  expect becomes_true(1m, () => ledger(tab).river >= 1100)
  expect ledger(tab).river < 1170 and rainbow_places(tab) == 0

  expect becomes_true(1m, () => ledger(tab).river >= 1200)
  wait(2s)

  // Clouds and the dragon hide some of it.
  expect rainbow_places(tab) >= 5
}

test "in a window of a new shape, the pearl is still round" {
  set_time_limit(60s)
  tab = open_calm_sky(frame_rate: 10)
  tab.resize(400, 810)
  wait(200ms)

  // It's at (231, 534) and its white is 9.5 pixels wide, since a pixel is now two units.
  across = colors_in(tab, (219, 534), (244, 535), step: 1).count(is_pearl)
  down = colors_in(tab, (231, 522), (232, 547), step: 1).count(is_pearl)
  expect 8 <= across <= 10 and 8 <= down <= 10
}

// The width and height of the sky's canvas in its own pixels, and then those of the landscape's.
fn canvas_sizes(tab: BrowserTab) -> List<Int> {
  [
    ("#sky", "width"), ("#sky", "height"), ("#landscape", "width"), ("#landscape", "height"),
  ][..].map(
    ((canvas, side)) => tab.attribute(css(canvas), side)?.to_int() else panic("it has no size")
  )
}

test "on a finer screen the picture sharpens within a second, and everything keeps its place" {
  set_time_limit(2m)
  tab = open_calm_sky(frame_rate: 10)
  wait(200ms)
  expect canvas_sizes(tab) == [1280, 800, 1280, 800]

  tab.resize(1280, 800, pixel_ratio: 2)
  wait(1s)
  expect canvas_sizes(tab) == [2560, 1600, 2560, 1600]
  expect is_pearl(pixel(tab, 742, 528)) and pixel(tab, 660, 210).a == 255
  expect is_just(tab.color_at(css("#landscape"), 666, 520), 255, 240, 207)
}

test "on a large fine screen, the canvases stop at about four million pixels" {
  set_time_limit(2m)
  tab = open_calm_sky(frame_rate: 2)
  tab.resize(1920, 1080, pixel_ratio: 2)
  wait(1s)
  expect canvas_sizes(tab) == [2733, 1538, 2733, 1538]
}

test "after any change of window or screen, paused or not, the canvases have the screen's pixels" {
  set_time_limit(3m)
  tab = open_calm_sky(frame_rate: 10)
  if each(false, true) { tab.click("Pause") }
  for (width, ratio) in [(400, 1.0), (400, 3.0), (400, 1.5), (600, 2.0), (300, 2.0), (300, 1.0)] {
    tab.resize(width, 200, pixel_ratio: ratio)
    wait(1s)
    (across, down) = (F64(width) * ratio, 200.0 * ratio)
    expect canvas_sizes(tab).map(size => F64(size)) == [across, down, across, down]

    // A new size wipes a canvas, so this shows that the river was painted again.
    expect pixel(tab, 5, 195).a == 255
  }
}

fn rest_at(tab: BrowserTab, x: F64, y: F64) {
  tab.point_at(css("#sky"), x, y)
  wait(1500ms)
}

// test/words.mjs checks the words over the pearl itself, which takes a screenshot.
test "the dragon is dimmed where it passes behind the words, and the pearl isn't" {
  set_time_limit(2m)

  // Behind the footer the dragon is under water, which takes a third of its red.
  (words, from, to, y, red) = each(
    ("footer dl", 1000.0, 520, 765, 40),
    ("#hint", 700.0, 20, 90, 45),
    ("h1", 700.0, 10, 38, 45),
  )
  tab = open_calm_sky(frame_rate: 10)
  click_at(tab, 800, 550)
  rest_at(tab, from, F64(y))
  rest_at(tab, F64(to), F64(y))
  expect is_pearl(pixel(tab, F64(to), F64(y)))

  // This starts outside the pearl's glow.
  box = tab.bounding_box(css(words))
  behind = [0.1, 0.5, 0.9][..].flat_map(down => {
    row_of(tab, to + 55, to + 295, box.y + box.height * down, step: 6)
  })

  expect behind.all(color => color.r < 80 and color.g < 100 and color.b < 120)

  // The river and the sky have less red than this, so some of the dragon was there.
  expect behind.any(color => color.r > red)
}

// Every other pixel within 12 of this place.
fn colors_around(tab: BrowserTab, x: Int, y: Int) -> List<TestColor> {
  colors_in(tab, (x - 12, y - 12), (x + 13, y + 13), step: 2)
}

test "the head is just behind the pearl, and faces the way that it flew" {
  set_time_limit(2m)
  tab = open_calm_sky(frame_rate: 10)
  click_at(tab, 800, 550)
  for (x, behind) in [(1000, -1), (300, 1)] {
    rest_at(tab, F64(x), 550)

    // The eye has a white and a pupil, and the red snout is ahead of it, in the pearl's glow.
    eye = colors_around(tab, x + behind * 60, 533)
    expect eye.count(color => is_just(color, 255, 251, 232)) >= 4
    expect eye.count(color => is_just(color, 39, 16, 15)) >= 4
    snout = colors_around(tab, x + behind * 30, 540)
    expect snout.count(color => color.r > 200 and color.g < 130) >= 20
  }
}
