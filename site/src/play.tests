// These tie and untie the knot on the page.
import math { tau }
import test_tabs { BrowserTab, TestColor, css, wait }
import ./tallies { circle_top_cloud, click_at, glide, open_calm_sky, tallies }

with test_tabs

fn is_tied(tab: BrowserTab) -> Bool {
  hint = tab.texts(css("#hint"))[0]
  hint.starts_with("Tied!") or hint.starts_with("Over a terrace.")
}

fn rain(tab: BrowserTab) -> Text { tab.texts(css(".rain dd"))[0] }

// Returns where the mouse is.
fn catch_top_cloud(tab: BrowserTab) -> (F64, F64) {
  click_at(tab, 800, 550)
  circle_top_cloud(1.3, (x, y) => tab.point_at(css("#sky"), x, y))
}

// How many of every fourth pixel along a level line are the gold of the cord and the mark.
fn gold_along(tab: BrowserTab, from: Int, to: Int, y: F64) -> Int {
  var count = 0
  for x in from..to by 4 {
    color = tab.color_at(css("#sky"), F64(x), y)
    count += Int(color == TestColor { r: 255, g: 200, b: 87, a: 255 })
  }

  count
}

test "the knot shows under the head and its mark on the bank, until it's untied" {
  set_time_limit(3m)
  tab = open_calm_sky()
  at = catch_top_cloud(tab)
  tab.press("c")
  glide(at, (480, 130), 0.3, (x, y) => tab.point_at(css("#sky"), x, y))
  wait(3s)
  expect gold_along(tab, 400, 520, 305) >= 5
  expect gold_along(tab, 440, 510, 668) >= 3 and gold_along(tab, 240, 420, 668) == 0

  tab.press("c")
  wait(100ms)
  expect gold_along(tab, 400, 520, 305) <= 1 and gold_along(tab, 440, 510, 668) == 0
}

test "a click and C tie nothing while no cloud is caught" {
  tab = open_calm_sky()
  click_at(tab, 800, 550)
  wait(200ms)
  click_at(tab, 800, 550)
  expect not is_tied(tab)
  tab.press("c")
  expect not is_tied(tab)
}

type Way = mouse | key | finger

fn Way.move(self, tab: BrowserTab, x: F64, y: F64) {
  if self == :finger { tab.finger_move(css("#sky"), x, y) } else { tab.point_at(css("#sky"), x, y) }
}

// The finger lifts, taps the pearl, and then takes it up again.
fn Way.toggle_knot(self, tab: BrowserTab, at: (F64, F64)) {
  match self {
    :mouse => click_at(tab, at.0, at.1)
    :key => tab.press("c")
    :finger => {
      tab.finger_up()
      wait(100ms)
      tab.finger_down(css("#sky"), at.0 + 10.0, at.1 - 10.0)
      tab.finger_up()
      tab.finger_down(css("#sky"), at.0, at.1)
    }
  }
}

test "a mouse, the C key or a finger carries the top cloud to the left terrace" {
  set_time_limit(10m)
  way = each(Way.all)
  tab = open_calm_sky()
  if way == :finger { tab.finger_down(css("#sky"), 800, 550) } else { click_at(tab, 800, 550) }
  at = circle_top_cloud(1.3, (x, y) => way.move(tab, x, y))
  way.toggle_knot(tab, at)
  expect is_tied(tab)

  glide(at, (330, 160), 3, (x, y) => {
    way.move(tab, x, y)
    expect rain(tab) == "0"
  })

  wait(500ms)
  expect tab.texts(css("#hint")) == ["Over a terrace. Tap the pearl to untie, then pull away."]
  way.toggle_knot(tab, (330, 160))
  expect not is_tied(tab)

  glide((330, 160), (60, 600), 1, (x, y) => way.move(tab, x, y))
  wait(2s)
  expect tallies(tab) is [100..=300, 0, 0]
}

test "a knot outlasts a held key, a pause and a resize, and comes undone for the dragon" {
  set_time_limit(3m)
  tab = open_calm_sky()
  at = catch_top_cloud(tab)
  tab.key_down("c")
  for _ in 0..3 {
    tab.key_repeat("c")
    expect is_tied(tab)
  }

  tab.key_up("c")
  wait(200ms)
  tab.press("p")
  tab.press("c")
  click_at(tab, at.0, at.1)
  expect tab.attribute("Pause", "aria-pressed") == "false" and is_tied(tab)

  tab.resize(800, 800)
  wait(500ms)
  expect is_tied(tab)

  // The second press stops the dragon, and shows the advice again.
  tab.press("d")
  tab.press("d")
  expect not is_tied(tab)
}

test "a drag, a canceled touch, a tap on the open sky and a press that takes the pearl don't tie" {
  set_time_limit(3m)
  tab = open_calm_sky()
  (x, y) = catch_top_cloud(tab)
  tab.pointer_down()
  tab.point_at(css("#sky"), x + 60.0, y)
  tab.point_at(css("#sky"), x, y)
  tab.pointer_up()
  expect not is_tied(tab)

  tab.finger_down(css("#sky"), x, y)
  tab.cancel_touch()
  expect not is_tied(tab)

  tab.finger_down(css("#sky"), x + 100.0, y)
  tab.finger_up()
  expect not is_tied(tab)

  tab.press("d")
  click_at(tab, x, y)
  expect not is_tied(tab)

  // All this while, there was a cloud to tie.
  click_at(tab, x, y)
  expect is_tied(tab)
}

test "two clouds at opposite ends of a phone won't tie, and the advice says why" {
  set_time_limit(3m)
  tab = open_calm_sky(844, 390)
  tab.finger_down(css("#sky"), 490, 257)
  wait(4s)
  var at = (490.0, 257.0)
  for (x, y, seconds, frames) in [(145.0, 132.0, 0.6, 15), (701.0, 114.0, 0.5, 17)] {
    glide(at, (x, y + 66.0), seconds, (across, down) => tab.finger_move(css("#sky"), across, down))
    for frame in 1..=frames {
      angle = F64(frame) * tau / 15.0
      at = (x + angle.sin() * 66.0, y + angle.cos() * 66.0)
      tab.finger_move(css("#sky"), at.0, at.1)
      wait(67ms)
    }
  }

  tab.press("c")
  tab.resize(390, 844)
  wait(1s)
  expect tab.texts(css("#hint"))
    == ["Too wide to tie in this window. Wring it here, or catch less."]
}
