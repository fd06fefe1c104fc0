// These wring clouds on the page, and read back its picture and its counts.
import test_tabs { BrowserTab, TestColor, css, open_tab, wait }
import ./page { Pointer, hint, ledger, open_calm_sky, tallies }
import ./paint/pixels {
  is_bolt, is_carp, is_dark_cloud, is_dry_flank, is_hide, is_ink, is_petal, is_rain, is_ripple,
  is_storm, is_white_cloud, pixel, row_of, surface_in,
}
import ./rules/plane { point }

with test_tabs

test "the first cloud that README.md describes gives the middle terrace about 200 drops" {
  set_time_limit(3m)
  tab = open_tab("/")
  tab.set_frame_rate(15)
  wait(1s)
  var mouse = Pointer.mouse(tab)
  mouse.circle_top_cloud(2.2)
  mouse.move_to(1, 120, 120)
  wait(5s)
  expect tallies(tab) is [0, 170..=230, 0]
}

// Takes the pearl, and starts toward the top cloud by way of the one at (860, 410). That draws the
// tail clear of the window's left edge.
fn from_far_right(tab: BrowserTab) -> Pointer {
  var mouse = Pointer.mouse(tab, 1100, 560)
  mouse.move_to(0.4, 875, 465)
  mouse
}

// Whether the river is as high as the ledger says.
fn shows_river(tab: BrowserTab) -> Bool {
  surface = surface_in(tab)
  pixel(tab, 5, surface - 3.0).a == 0 and pixel(tab, 5, surface + 3.0).a == 255
}

test "a loop darkens its cloud and rains once it's pulled, and the rain ends in the river" {
  set_time_limit(3m)
  tab = open_calm_sky()
  tab.click("Sound")
  var mouse = from_far_right(tab)
  mouse.circle_top_cloud(1)
  before = ledger(tab)
  expect before.rain == 0 and shows_river(tab)
  expect pixel(tab, 660, 210).r > 200
  expect row_of(tab, 560, 760, 250).count(is_storm) == 0
  expect row_of(tab, 720, 790, 680).count(is_petal) == 0

  mouse.move_to(0.8, 120, 520)
  wait(1s)
  raining = ledger(tab)
  expect raining.rain > 30 and raining.cloud < before.cloud - 30
  expect raining.cloud + raining.rain + raining.river == 2000 and raining.total == 2000
  expect hint(tab) == "Rain! A second coil would squeeze harder."
  expect row_of(tab, 560, 760, 250).count(is_storm) > 15
  expect row_of(tab, 560, 760, 250).count(is_dry_flank) > 0
  expect row_of(tab, 560, 760, 400).count(is_rain) > 0

  wait(4s)
  expect ledger(tab).river > before.river + 80 and shows_river(tab)
  expect row_of(tab, 720, 790, 680).count(is_petal) > 5
}

test "going around twice makes a double coil, which pours and flashes" {
  set_time_limit(3m)
  tab = open_calm_sky()
  var mouse = Pointer.mouse(tab)
  mouse.circle_top_cloud(2)

  // Lightning strikes under the cloud, and is soon gone.
  var flashes = List<Bool>()
  mouse.move_to(0.8, 120, 520, () => flashes.push(row_of(tab, 560, 760, 310).count(is_bolt) > 0))
  expect flashes.has(true) and flashes.last() == false
  expect hint(tab) == "A double coil. It’s pouring!"
  expect ledger(tab).rain > 90

  // The gauge is 384 pixels wide.
  drops = ledger(tab)
  for (part, count) in [("cloud", drops.cloud), ("rain", drops.rain), ("river", drops.river)] {
    width = tab.bounding_box(css(".gauge .{part}")).width
    expect width.is_near(384.0 * F64(count) / 2000.0, 1)
  }
}

test "two clouds in one loop are drawn as one mass from the first drop" {
  set_time_limit(3m)
  side = each(1.0, -1.0)
  tab = open_calm_sky()
  var mouse = Pointer.mouse(tab)
  mouse.move_to(0.8, 650.0 + 50.0 * side, 540)
  mouse.step_to(point(650, 540))
  mouse.circle(point(650, 410), point(390, 130), 1.2 * side, 2.0 / 1.2)

  // The clouds began on each side of this line.
  mouse.move_to(0.8, 650.0 + 550.0 * side, 100, () => {
    if ledger(tab).rain > 0 {
      expect row_of(tab, 590, 710, 415).all(color => color.a == 255)
    }
  })

  expect ledger(tab).rain > 10
}

// How often, along a row of pixels, a stretch of cloud gives way to hide with no outline between
// them. Wherever the body is in front, it has one.
fn overlaps_in(row: [TestColor], is_cloud: fn(TestColor) -> Bool) -> Int {
  overlaps_rightward(row, is_cloud) + overlaps_rightward(row.reversed(), is_cloud)
}

fn overlaps_rightward(row: [TestColor], is_cloud: fn(TestColor) -> Bool) -> Int {
  var count = 0
  for edge in 5..row.size - 4 {
    if is_cloud(row[edge]) or not row[edge - 5..edge].all(color => is_cloud(color)) { continue }
    next = row[edge..edge + 4].first_where(color => is_ink(color) or is_hide(color))
    if next is some(color) and is_hide(color) { count += 1 }
  }

  count
}

test "before the body has crossed itself, no cloud covers its hide" {
  set_time_limit(3m)
  tab = open_calm_sky()
  var mouse = from_far_right(tab)
  mouse.circle_top_cloud(0.75)

  // It has flown through the cloud at (860, 410) on its way.
  for y in 420..=450 by 15 {
    row = row_of(tab, 730, 930, F64(y), step: 1)
    expect row.count(is_hide) > 10 and row.count(is_white_cloud) > 30
    expect overlaps_in(row, is_white_cloud) + overlaps_in(row, is_dark_cloud) == 0
  }
}

test "while it pours, dark cloud covers some of the coils' hide" {
  set_time_limit(3m)
  tab = open_calm_sky()
  var mouse = Pointer.mouse(tab)
  mouse.circle_top_cloud(2)
  mouse.move_to(0.8, 120, 520)
  expect hint(tab) == "A double coil. It’s pouring!"
  var overlaps = 0
  for y in 260..=320 by 6 {
    overlaps += overlaps_in(row_of(tab, 580, 700, F64(y), step: 1), is_dark_cloud)
  }

  expect overlaps >= 4
}

// This looks between two lotuses, and too deep for a raindrop to reach.
fn ripples_under_cloud(tab: BrowserTab) -> Int {
  surface = surface_in(tab)
  [8.0, 11.0, 14.0][..].sum(depth => row_of(tab, 590, 710, surface + depth).count(is_ripple))
}

test "there are ripples under the cloud once its rain lands, and none before" {
  set_time_limit(3m)
  tab = open_calm_sky()
  var mouse = Pointer.mouse(tab)
  mouse.circle_top_cloud(2)
  expect ledger(tab).rain > 0 and ledger(tab).river == 582
  expect ripples_under_cloud(tab) == 0

  mouse.move_to(0.8, 120, 520)
  wait(1s)
  expect ledger(tab).river > 600
  expect ripples_under_cloud(tab) > 20
}

// Lets a frame pass, and returns how many drops landed. Mist may take 18 in the same frame.
fn landing_in_frame(tab: BrowserTab) -> Int {
  before = ledger(tab).river
  wait(67ms)
  gain = ledger(tab).river - before
  if gain < 0 { gain + 18 } else { gain }
}

// Where a carp is, if it's near the top of its leap. The dragon's scales are orange too, but thin.
fn carp_in(tab: BrowserTab) -> Int? {
  y = surface_in(tab) - 62.0
  for x in 300..1000 by 6 {
    if is_carp(pixel(tab, F64(x), y)) and row_of(tab, x, x + 9, y).count(is_carp) == 3 { return x }
  }

  none
}

test "once 70 drops have landed a carp leaps, beside the shower" {
  set_time_limit(3m)
  tab = open_calm_sky()
  var mouse = Pointer.mouse(tab)
  mouse.circle_top_cloud(2)
  tab.point_at(css("#sky"), 120, 520)

  // None has landed yet, since the river has only lost mist.
  expect ledger(tab).river == 582
  var landed = 0
  for _ in 0..45 {
    if landed < 70 { landed += landing_in_frame(tab) }
  }

  expect landed >= 70 and carp_in(tab) is none

  // The top of its leap is 0.6 seconds after the start.
  wait(600ms)
  x = carp_in(tab) else panic("no carp is leaping")
  surface = surface_in(tab)
  for above in 30..=100 by 7 {
    expect row_of(tab, x - 45, x + 45, surface - F64(above)).count(is_rain) == 0
  }

  expect row_of(tab, x - 300, x + 300, surface - 64.0).count(is_rain) > 0
}
