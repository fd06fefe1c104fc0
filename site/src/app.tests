import test_tabs { BoundingBox, BrowserTab, TestColor, css, open_blank_tab, open_tab, wait }
import ./page { Pointer, after_first_mist, at_start, hint, ledger, open_calm_sky }
import ./paint/pixels {
  is_bolt, is_carp, is_dark_cloud, is_dry_flank, is_hide, is_ink, is_pearl, is_petal, is_rain,
  is_ripple, is_storm, is_white_cloud, pixel, row_of, surface_in,
}
import ./rules/plane { point }

with test_tabs

test "the ledger starts with five clouds, and the first mist comes out of the river" {
  tab = open_tab("/")
  expect tab.texts(css("footer dt")) == ["Cloud", "Rain", "River", "Drops"]
  expect tab.texts(css(".rain dt")) == ["Rain"] and tab.texts(css(".river dt")) == ["River"]
  expect ledger(tab) == at_start
  wait(1s)
  expect ledger(tab) == after_first_mist
}

test "the pearl comes to the mouse after a click, and then follows it" {
  tab = open_tab("/")
  tab.point_at(css("#sky"), 100, 600)
  wait(300ms)
  expect not is_pearl(pixel(tab, 100, 600))

  tab.pointer_down()
  tab.pointer_up()
  wait(300ms)
  expect is_pearl(pixel(tab, 100, 600))

  tab.point_at(css("#sky"), 1100, 600)
  wait(300ms)
  expect is_pearl(pixel(tab, 1100, 600))
}

// Takes the pearl, and starts toward the top cloud by way of the one at (860, 410). That draws the
// tail clear of the window's left edge.
fn from_far_right(tab: BrowserTab) -> Pointer {
  var mouse = Pointer.mouse(tab, 1100, 560)
  mouse.move_to(0.4, 875, 465)
  mouse
}

// Whether the river is as high as the ledger says.
fn shows_river(tab: BrowserTab) -> Bool {
  surface = surface_in(tab)
  pixel(tab, 5, surface - 3.0).a == 0 and pixel(tab, 5, surface + 3.0).a == 255
}

test "a loop darkens its cloud and rains once it's pulled, and the rain ends in the river" {
  set_time_limit(3m)
  tab = open_calm_sky()
  tab.click("Sound")
  var mouse = from_far_right(tab)
  mouse.circle_top_cloud(1)
  before = ledger(tab)
  expect before.rain == 0 and shows_river(tab)
  expect pixel(tab, 660, 210).r > 200
  expect row_of(tab, 560, 760, 250).count(is_storm) == 0
  expect row_of(tab, 720, 790, 680).count(is_petal) == 0

  mouse.move_to(0.8, 120, 520)
  wait(1s)
  raining = ledger(tab)
  expect raining.rain > 30 and raining.cloud < before.cloud - 30
  expect raining.cloud + raining.rain + raining.river == 2000 and raining.total == 2000
  expect hint(tab) == "Rain! A second coil would squeeze harder."
  expect row_of(tab, 560, 760, 250).count(is_storm) > 15
  expect row_of(tab, 560, 760, 250).count(is_dry_flank) > 0
  expect row_of(tab, 560, 760, 400).count(is_rain) > 0

  wait(4s)
  expect ledger(tab).river > before.river + 80 and shows_river(tab)
  expect row_of(tab, 720, 790, 680).count(is_petal) > 5
}

test "going around twice makes a double coil, which pours and flashes" {
  set_time_limit(3m)
  tab = open_calm_sky()
  var mouse = Pointer.mouse(tab)
  mouse.circle_top_cloud(2)

  // Lightning strikes under the cloud, and is soon gone.
  var flashes = List<Bool>()
  mouse.move_to(0.8, 120, 520, () => flashes.push(row_of(tab, 560, 760, 310).count(is_bolt) > 0))
  expect flashes.has(true) and flashes.last() == false
  expect hint(tab) == "A double coil. It’s pouring!"
  expect ledger(tab).rain > 90

  // The gauge is 384 pixels wide.
  drops = ledger(tab)
  for (part, count) in [("cloud", drops.cloud), ("rain", drops.rain), ("river", drops.river)] {
    width = tab.bounding_box(css(".gauge .{part}")).width
    expect width.is_near(384.0 * F64(count) / 2000.0, 1)
  }
}

// How often, along a row of pixels, a stretch of cloud gives way to hide with no outline between
// them. Wherever the body is in front, it has one.
fn overlaps_in(row: [TestColor], is_cloud: fn(TestColor) -> Bool) -> Int {
  overlaps_rightward(row, is_cloud) + overlaps_rightward(row.reversed(), is_cloud)
}

fn overlaps_rightward(row: [TestColor], is_cloud: fn(TestColor) -> Bool) -> Int {
  var count = 0
  for edge in 5..row.size - 4 {
    if is_cloud(row[edge]) or not row[edge - 5..edge].all(color => is_cloud(color)) { continue }
    next = row[edge..edge + 4].first_where(color => is_ink(color) or is_hide(color))
    if next is some(color) and is_hide(color) { count += 1 }
  }

  count
}

test "before the body has crossed itself, no cloud covers its hide" {
  set_time_limit(3m)
  tab = open_calm_sky()
  var mouse = from_far_right(tab)
  mouse.circle_top_cloud(0.75)

  // It has flown through the cloud at (860, 410) on its way.
  for y in 420..=450 by 15 {
    row = row_of(tab, 730, 930, F64(y), step: 1)
    expect row.count(is_hide) > 10 and row.count(is_white_cloud) > 30
    expect overlaps_in(row, is_white_cloud) + overlaps_in(row, is_dark_cloud) == 0
  }
}

test "while it pours, dark cloud covers some of the coils' hide" {
  set_time_limit(3m)
  tab = open_calm_sky()
  var mouse = Pointer.mouse(tab)
  mouse.circle_top_cloud(2)
  mouse.move_to(0.8, 120, 520)
  expect hint(tab) == "A double coil. It’s pouring!"
  var overlaps = 0
  for y in 260..=320 by 6 {
    overlaps += overlaps_in(row_of(tab, 580, 700, F64(y), step: 1), is_dark_cloud)
  }

  expect overlaps >= 4
}

// This looks between two lotuses, and too deep for a raindrop to reach.
fn ripples_under_cloud(tab: BrowserTab) -> Int {
  surface = surface_in(tab)
  [8.0, 11.0, 14.0][..].sum(depth => row_of(tab, 590, 710, surface + depth).count(is_ripple))
}

test "there are ripples under the cloud once its rain lands, and none before" {
  set_time_limit(3m)
  tab = open_calm_sky()
  var mouse = Pointer.mouse(tab)
  mouse.circle_top_cloud(2)
  expect ledger(tab).rain > 0 and ledger(tab).river == 582
  expect ripples_under_cloud(tab) == 0

  mouse.move_to(0.8, 120, 520)
  wait(1s)
  expect ledger(tab).river > 600
  expect ripples_under_cloud(tab) > 20
}

// Lets a frame pass, and returns how many drops landed. Mist may take 18 in the same frame.
fn landing_in_frame(tab: BrowserTab) -> Int {
  before = ledger(tab).river
  wait(67ms)
  gain = ledger(tab).river - before
  if gain < 0 { gain + 18 } else { gain }
}

// Where a carp is, if it's near the top of its leap. The dragon's scales are orange too, but thin.
fn carp_in(tab: BrowserTab) -> Int? {
  y = surface_in(tab) - 62.0
  for x in 300..1000 by 6 {
    if is_carp(pixel(tab, F64(x), y)) and row_of(tab, x, x + 9, y).count(is_carp) == 3 { return x }
  }

  none
}

test "once 70 drops have landed a carp leaps, beside the shower" {
  set_time_limit(3m)
  tab = open_calm_sky()
  var mouse = Pointer.mouse(tab)
  mouse.circle_top_cloud(2)
  tab.point_at(css("#sky"), 120, 520)

  // None has landed yet, since the river has only lost mist.
  expect ledger(tab).river == 582
  var landed = 0
  for _ in 0..45 {
    if landed < 70 { landed += landing_in_frame(tab) }
  }

  expect landed >= 70 and carp_in(tab) is none

  // The top of its leap is 0.6 seconds after the start.
  wait(600ms)
  x = carp_in(tab) else panic("no carp is leaping")
  surface = surface_in(tab)
  for above in 30..=100 by 7 {
    expect row_of(tab, x - 45, x + 45, surface - F64(above)).count(is_rain) == 0
  }

  expect row_of(tab, x - 300, x + 300, surface - 64.0).count(is_rain) > 0
}

test "two clouds in one loop are drawn as one mass from the first drop" {
  set_time_limit(3m)
  side = each(1.0, -1.0)
  tab = open_calm_sky()
  var mouse = Pointer.mouse(tab)
  mouse.move_to(0.8, 650.0 + 50.0 * side, 540)
  mouse.step_to(point(650, 540))
  mouse.circle(point(650, 410), point(390, 130), 1.2 * side, 2.0 / 1.2)

  // The clouds began on each side of this line.
  mouse.move_to(0.8, 650.0 + 550.0 * side, 100, () => {
    if ledger(tab).rain > 0 {
      expect row_of(tab, 590, 710, 415).all(color => color.a == 255)
    }
  })

  expect ledger(tab).rain > 10
}

test "the world waits while its tab is hidden" {
  tab = open_tab("/")
  wait(50ms)
  tab.hide()
  wait(1m)
  tab.show()
  wait(50ms)
  expect ledger(tab) == at_start
}

test "an arrow takes the pearl, which stays inside the window and doesn't stick to a lifted key" {
  set_time_limit(60s)
  tab = open_tab("/")
  tab.set_frame_rate(10)
  tab.key_down("left")
  tab.key_down("up")
  wait(2500ms)
  expect is_pearl(pixel(tab, 1, 1))

  tab.key_up("up")
  tab.key_up("left")
  tab.key_down("down")
  wait(2500ms)
  expect is_pearl(pixel(tab, 1, 798))
}

test "a finger leads the pearl, and another can after the first is interrupted" {
  set_time_limit(60s)
  tab = open_tab("/")
  tab.set_frame_rate(10)
  tab.finger_down(css("#sky"), 200, 600)
  tab.finger_down(css("#sky"), 900, 600, finger: 2)
  tab.finger_move(css("#sky"), 100, 500)
  tab.finger_move(css("#sky"), 1000, 600, finger: 2)
  wait(300ms)
  expect is_pearl(pixel(tab, 100, 500))

  tab.cancel_touch()
  tab.finger_down(css("#sky"), 1100, 600, finger: 3)
  wait(300ms)
  expect is_pearl(pixel(tab, 1100, 600))
}

test "pausing stops the world, and a press on the sky starts it again" {
  tab = open_tab("/")
  tab.set_frame_rate(10)
  tab.click("Pause")
  wait(1m)
  expect ledger(tab) == at_start
  expect hint(tab) == "Paused. Press the sky to go on."

  // A new size wipes the canvas, which has to be painted again although nothing is moving.
  tab.resize(640, 400)
  wait(100ms)
  expect pixel(tab, 335, 104).r > 200

  tab.click(css("#sky"))
  wait(1200ms)
  expect ledger(tab) == after_first_mist
  expect hint(tab) == "Circle a cloud until the dragon crosses its own body."
}

test "the pearl can be handed back to the dragon, by button or key" {
  tab = open_tab("/")
  button = "Let the dragon fly itself"
  tab.click(css("#sky"))
  expect tab.attribute(button, "aria-pressed") == "false"
  tab.click(button)
  tab.point_at(css("#sky"), 300, 300)
  expect tab.attribute(button, "aria-pressed") == "true"
  expect hint(tab) == "Wring clouds over the terraces. Press the sky to take the pearl."
  tab.press("d")
  expect tab.attribute(button, "aria-pressed") == "false"
}

test "a held arrow doesn't undo Pause, and a fresh press does" {
  tab = open_tab("/")
  tab.set_frame_rate(10)
  tab.click(css("#sky"))
  tab.key_down("left")
  tab.click("Pause")
  for _ in 0..3 {
    tab.key_repeat("left")
    wait(500ms)
  }

  expect hint(tab) == "Paused. Press the sky to go on."
  expect is_pearl(pixel(tab, 742, 528)) and ledger(tab) == at_start

  tab.key_up("left")
  tab.key_down("left")
  wait(1200ms)
  expect not is_pearl(pixel(tab, 742, 528)) and ledger(tab) == after_first_mist
}

test "a held arrow doesn't take the pearl back from the dragon, and a fresh press does" {
  tab = open_tab("/")
  button = "Let the dragon fly itself"
  tab.click(css("#sky"))
  tab.key_down("left")
  tab.click(button)
  tab.key_repeat("left")
  expect tab.attribute(button, "aria-pressed") == "true"
  tab.key_down("up")
  expect tab.attribute(button, "aria-pressed") == "false"
}

fn buttons_down(tab: BrowserTab) -> List<Text?> {
  ["Let the dragon fly itself", "Pause", "Sound"][..].map(
    name => tab.attribute(name, "aria-pressed")
  )
}

test "whichever key is held and whichever buttons are clicked, its repeat changes none of them" {
  set_time_limit(3m)
  held = each("left", "right", "up", "down", "d", "p", "s")
  tab = open_tab("/")
  tab.set_frame_rate(1)
  tab.key_down(held)

  // These clicks go through all four ways that the first two buttons can be.
  for button in ["Pause", "Pause", "Let the dragon fly itself", "Pause", "Pause", "Sound"] {
    tab.click(button)
    before = buttons_down(tab)
    tab.key_repeat(held)
    expect buttons_down(tab) == before
  }
}

test "a held arrow goes on steering after the mouse is nudged" {
  set_time_limit(60s)
  tab = open_tab("/")
  tab.set_frame_rate(10)
  tab.key_down("left")
  tab.point_at(css("#sky"), 742, 528)
  tab.key_repeat("left")
  wait(2500ms)
  expect is_pearl(pixel(tab, 1, 528))
}

test "sound is off until it's asked for" {
  tab = open_tab("/")
  for is_on in ["false", "true", "false", "true"] {
    expect tab.attribute("Sound", "aria-pressed") == is_on
    tab.click("Sound")
    wait(50ms)
  }
}

test "the help opens and closes" {
  tab = open_tab("/")
  tab.click("How to play")
  expect tab.is_visible(css("dialog"))
  for words in ["Tie a knot", "rice terrace", "Dive into the river", "Tie or untie the knot"] {
    expect tab.has_text(css("dialog"), words)
  }

  tab.click("Back to the sky")
  expect not tab.is_visible(css("dialog"))
  tab.press("?")
  expect tab.is_visible(css("dialog"))
  tab.press("escape")
  expect not tab.is_visible(css("dialog"))
}

test "in a short window the help opens at its heading, and the keyboard still reaches its button" {
  (width, height) = each((844, 390), (320, 568), (1280, 600))
  tab = open_tab("/")
  tab.resize(width, height)
  tab.click("How to play")
  expect tab.bounding_box(css("dialog h2")).y > tab.bounding_box(css("dialog")).y
  tab.press("tab")
  tab.press("enter")
  expect not tab.is_visible(css("dialog"))
}

test "an arrow that's held when the help opens stops steering" {
  tab = open_tab("/")
  tab.set_frame_rate(10)
  tab.key_down("left")
  tab.press("?")
  wait(1s)
  expect is_pearl(pixel(tab, 742, 528))
}

test "there's no opening show for someone who has asked for less motion" {
  tab = open_blank_tab()
  tab.set_reduced_motion(true)
  tab.visit("/")
  expect tab.attribute("Let the dragon fly itself", "aria-pressed") == "false"
}

test "the words and buttons fit a small phone" {
  tab = open_tab("/")
  tab.resize(320, 568)
  buttons = tab.bounding_box(css(".buttons"))
  expect buttons.x + buttons.width <= 320.0 and not buttons.overlaps(tab.bounding_box(css("h1")))
  expect not tab.overflows_horizontally(css("header, footer"))
}

test "on a phone that's on its side, the words keep clear of the clouds and stay in the river" {
  tab = open_tab("/")
  tab.resize(844, 390)
  words = tab.bounding_box(css("#hint"))
  expect words.y + words.height < 55.0
  expect tab.bounding_box(css("footer")).y > 355.0
}

// How far apart two boxes are, across or down.
fn gap_between(a: BoundingBox, b: BoundingBox) -> F64 {
  across = max(a.x - b.x - b.width, b.x - a.x - a.width)
  max(across, max(a.y - b.y - b.height, b.y - a.y - a.height))
}

test "there's air between the advice's patch, the title's patch and the buttons" {
  (width, height) = each((1280, 800), (390, 800), (320, 568), (844, 390))
  tab = open_tab("/")
  tab.resize(width, height)
  (title, advice) = (tab.bounding_box(css("h1")), tab.bounding_box(css("#hint")))
  buttons = tab.bounding_box(css(".buttons"))

  // A patch reaches 5 pixels past its words.
  expect gap_between(title, advice) >= 5.0 + 8.0 + 5.0
  expect gap_between(advice, buttons) >= 5.0 + 8.0 and gap_between(title, buttons) >= 5.0 + 6.0
  harvests = tab.bounding_box(css("#harvests"))
  for other in [advice, buttons, tab.bounding_box(css("footer"))] {
    expect gap_between(harvests, other) >= 5.0 + 8.0 + 5.0
  }
}
