// These tie and untie the knot on the page.
import test_tabs { BrowserTab, css, wait }
import ./page { Pointer, click_at, hint, ledger, open_calm_sky, tallies }
import ./paint/pixels { is_cord, row_of }
import ./rules/plane { Point, point }

with test_tabs

fn is_tied(tab: BrowserTab) -> Bool {
  words = hint(tab)
  words.starts_with("Tied!") or words.starts_with("Over a terrace.")
}

fn catch_top_cloud(tab: BrowserTab) -> Pointer {
  var mouse = Pointer.mouse(tab)
  mouse.circle_top_cloud(1.3)
  mouse
}

test "the knot shows under the head and its mark on the bank, until it's untied" {
  set_time_limit(3m)
  tab = open_calm_sky()
  var mouse = catch_top_cloud(tab)
  tab.press("c")
  mouse.move_to(0.3, 480, 130)
  wait(3s)
  expect row_of(tab, 400, 520, 305, step: 4).count(is_cord) >= 5
  expect row_of(tab, 440, 510, 668, step: 4).count(is_cord) >= 3
    and row_of(tab, 240, 420, 668, step: 4).count(is_cord) == 0

  tab.press("c")
  wait(100ms)
  expect row_of(tab, 400, 520, 305, step: 4).count(is_cord) <= 1
    and row_of(tab, 440, 510, 668, step: 4).count(is_cord) == 0
}

test "a click and C tie nothing while no cloud is caught" {
  tab = open_calm_sky()
  click_at(tab, 800, 550)
  wait(200ms)
  click_at(tab, 800, 550)
  expect not is_tied(tab)
  tab.press("c")
  expect not is_tied(tab)
}

type Way = mouse | key | finger

// The finger lifts, taps the pearl, and then takes it up again.
fn Way.toggle_knot(self, tab: BrowserTab, at: Point) {
  match self {
    :mouse => click_at(tab, at.x, at.y)
    :key => tab.press("c")
    :finger => {
      tab.finger_up()
      wait(100ms)
      tab.finger_down(css("#sky"), at.x + 10.0, at.y - 10.0)
      tab.finger_up()
      tab.finger_down(css("#sky"), at.x, at.y)
    }
  }
}

test "a mouse, the C key or a finger carries the top cloud to the left terrace" {
  set_time_limit(10m)
  way = each(Way.all)
  tab = open_calm_sky()
  var pointer = if way == :finger { Pointer.finger(tab) } else { Pointer.mouse(tab) }
  pointer.circle_top_cloud(1.3)
  way.toggle_knot(tab, pointer.at)
  expect is_tied(tab)

  pointer.move_to(3, 330, 160, () => { expect ledger(tab).rain == 0 })
  wait(500ms)
  expect hint(tab) == "Over a terrace. Tap the pearl to untie, then pull away."
  way.toggle_knot(tab, pointer.at)
  expect not is_tied(tab)

  pointer.move_to(1, 60, 600)
  wait(2s)
  expect tallies(tab) is [100..=300, 0, 0]
}

test "a knot outlasts a held key, a pause and a resize, and comes undone for the dragon" {
  set_time_limit(3m)
  tab = open_calm_sky()
  at = catch_top_cloud(tab).at
  tab.key_down("c")
  for _ in 0..3 {
    tab.key_repeat("c")
    expect is_tied(tab)
  }

  tab.key_up("c")
  wait(200ms)
  tab.press("p")
  tab.press("c")
  click_at(tab, at.x, at.y)
  expect tab.attribute("Pause", "aria-pressed") == "false" and is_tied(tab)

  tab.resize(800, 800)
  wait(500ms)
  expect is_tied(tab)

  // The second press stops the dragon, and shows the advice again.
  tab.press("d")
  tab.press("d")
  expect not is_tied(tab)
}

test "a drag, a canceled touch, a tap on the open sky and a press that takes the pearl don't tie" {
  set_time_limit(3m)
  tab = open_calm_sky()
  at = catch_top_cloud(tab).at
  (x, y) = (at.x, at.y)
  tab.pointer_down()
  tab.point_at(css("#sky"), x + 60.0, y)
  tab.point_at(css("#sky"), x, y)
  tab.pointer_up()
  expect not is_tied(tab)

  tab.finger_down(css("#sky"), x, y)
  tab.cancel_touch()
  expect not is_tied(tab)

  tab.finger_down(css("#sky"), x + 100.0, y)
  tab.finger_up()
  expect not is_tied(tab)

  tab.press("d")
  click_at(tab, x, y)
  expect not is_tied(tab)

  // All this while, there was a cloud to tie.
  click_at(tab, x, y)
  expect is_tied(tab)
}

test "a click of the right button doesn't tie, and one of the left does" {
  set_time_limit(3m)
  tab = open_calm_sky()
  at = catch_top_cloud(tab).at
  tab.right_click(css("#sky"))
  expect not is_tied(tab)
  click_at(tab, at.x, at.y)
  expect is_tied(tab)
}

test "two clouds at opposite ends of a phone won't tie, and the advice says why" {
  set_time_limit(3m)
  tab = open_calm_sky(844, 390)
  var finger = Pointer.finger(tab, 490, 257)
  wait(4s)
  for (cloud, seconds, laps) in [(point(145, 132), 0.6, -1.0), (point(701, 114), 0.5, -1.1)] {
    finger.move_to(seconds, cloud.x, cloud.y + 66.0)
    finger.circle(cloud, point(66, 66), laps, 1)
  }

  tab.press("c")
  tab.resize(390, 844)
  wait(1s)
  expect hint(tab) == "Too wide to tie in this window. Wring it here, or catch less."
}
