// Opens the page, leads its pearl and reads its words, for any test of the page. Places are in the
// window's pixels. To read the picture, see paint/pixels.tests.
import math { tau }
import test_tabs { BrowserTab, css, open_blank_tab, wait }
import ./rules/plane { Point, direction, point }

// With less motion the dragon hovers where it starts, and wrings nothing.
pub fn open_calm_sky(width: Int = 1280, height: Int = 800, frame_rate: Int = 15) -> BrowserTab {
  tab = open_blank_tab()
  tab.resize(width, height)
  tab.set_reduced_motion(true)
  tab.set_frame_rate(frame_rate)
  tab.visit("/")
  wait(100ms)
  tab
}

pub fn click_at(tab: BrowserTab, x: F64, y: F64) {
  tab.point_at(css("#sky"), x, y)
  tab.pointer_down()
  tab.pointer_up()
}

// A mouse or a finger that has the pearl. It moves 15 times a second, and calls `look` after each.
pub data Pointer { tab: BrowserTab, at: Point, is_finger: Bool }

const moves_a_second = 15.0

pub fn Pointer.mouse(tab: BrowserTab, x: F64 = 800.0, y: F64 = 550.0) -> Pointer {
  click_at(tab, x, y)
  Pointer { tab, at: point(x, y), is_finger: false }
}

pub fn Pointer.finger(tab: BrowserTab, x: F64 = 800.0, y: F64 = 550.0) -> Pointer {
  tab.finger_down(css("#sky"), x, y)
  Pointer { tab, at: point(x, y), is_finger: true }
}

// Goes straight there, and lets a frame pass.
pub fn Pointer.step_to(edit self, spot: Point) {
  @at = spot
  if @is_finger {
    @tab.finger_move(css("#sky"), spot.x, spot.y)
  } else {
    @tab.point_at(css("#sky"), spot.x, spot.y)
  }

  wait(67ms)
}

pub fn look_away() {}

pub fn Pointer.move_to(edit self, seconds: F64, x: F64, y: F64, look: fn() = look_away) {
  (start, moves) = (@at, (seconds * moves_a_second).to_int_clamped())
  for done in 1..=moves {
    @step_to(start.mix(point(x, y), F64(done) / F64(moves)))
    look()
  }
}

// Goes around an oval from below its `center`, clockwise unless `laps` is negative.
pub fn Pointer.circle(edit self, center: Point, radii: Point, laps: F64, seconds_a_lap: F64) {
  moves_a_lap = seconds_a_lap * moves_a_second
  for done in 1..=(laps.abs() * moves_a_lap).round().to_int_clamped() {
    @step_to(center + direction((0.25 + (F64(done) / moves_a_lap).copysign(laps)) * tau) * radii)
  }
}

// This is for a window of 1280 by 800. A whole lap ends below the cloud, heading left.
pub fn Pointer.circle_top_cloud(edit self, laps: F64) {
  @move_to(0.4, 650, 370)
  @circle(point(650, 210), point(160, 160), laps, 1.6)
}

pub fn hint(tab: BrowserTab) -> Text { tab.texts(css("#hint"))[0] }

pub data Drops { cloud: Int, rain: Int, river: Int, total: Int }

pub const at_start = Drops { cloud: 1400, rain: 0, river: 600, total: 2000 }
pub const after_first_mist = Drops { cloud: 1418, rain: 0, river: 582, total: 2000 }

pub fn ledger(tab: BrowserTab) -> Drops {
  counts = tab.texts(css("footer dd"))
    .map(text => { text.replace(",", "").to_int() else panic("not a number") })

  [cloud, rain, river, total] = counts else panic("the ledger has four counts")
  Drops { cloud, rain, river, total }
}

pub fn tallies(tab: BrowserTab) -> List<Int> {
  tab.texts(css(".tally")).map(text => {
    text.strip_suffix(" / 300")?.to_int() else panic("not a count")
  })
}
