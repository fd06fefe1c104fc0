// These dive into the river on the page. Its surface is near y = 684.
import test_tabs { BrowserTab, TestColor, wait }
import ./page { Pointer, click_at, open_calm_sky }
import ./paint/pixels {
  colors_in, is_droplet, is_dry_flank, is_just, is_ripple, is_sunken_flank, pixel,
}

with test_tabs

// Takes the pearl, and rests it at (800, 200).
fn high_above_river(tab: BrowserTab) -> Pointer {
  var mouse = Pointer.mouse(tab)
  mouse.move_to(1, 800, 200)
  wait(3s)
  mouse
}

fn plunge(edit mouse: Pointer) { mouse.move_to(0.3, 800, 780) }
fn climb(edit mouse: Pointer) { mouse.move_to(0.6, 1200, 100) }

test "the head is tinted under water and the pearl isn't, and it comes out in its own colors" {
  set_time_limit(3m)
  tab = open_calm_sky()
  var mouse = high_above_river(tab)
  plunge(edit mouse)
  wait(1s)
  sunken = colors_in(tab, (780, 688), (840, 728))
  expect sunken.count(is_sunken_flank) > 30 and not sunken.any(is_dry_flank)
  expect colors_in(tab, (780, 600), (860, 640)).count(is_dry_flank) > 10
  expect is_just(pixel(tab, 802, 780), 255, 248, 240)

  climb(edit mouse)
  wait(500ms)
  risen = colors_in(tab, (1130, 130), (1190, 190))
  expect risen.count(is_dry_flank) > 20 and risen.count(is_sunken_flank) < 5
}

test "on a fine phone's screen, the dragon is tinted from the surface down" {
  set_time_limit(3m)
  tab = open_calm_sky()
  tab.resize(390, 800, pixel_ratio: 2)
  click_at(tab, 200, 300)
  wait(1500ms)
  click_at(tab, 200, 790)
  wait(3s)
  (over, under) = (colors_in(tab, (170, 660), (230, 682)), colors_in(tab, (170, 688), (230, 710)))
  expect over.any(is_dry_flank) and not over.any(is_sunken_flank)
  expect under.any(is_sunken_flank) and not under.any(is_dry_flank)
}

// The air from 60 to 100 pixels over the place where the head goes in.
fn over_plunge(tab: BrowserTab) -> List<TestColor> { colors_in(tab, (760, 584), (860, 624)) }

// This looks to the right of the head, and short of a lotus.
fn ripples_beside_plunge(tab: BrowserTab) -> Int {
  colors_in(tab, (868, 689), (890, 698)).count(is_ripple)
    + colors_in(tab, (869, 691), (890, 698)).count(is_ripple)
}

test "a plunge throws up spray, which a pause holds, and which then falls and leaves ripples" {
  set_time_limit(5m)
  tab = open_calm_sky()
  var mouse = high_above_river(tab)
  expect ripples_beside_plunge(tab) == 0
  plunge(edit mouse)
  wait(400ms)
  tab.press("p")
  wait(100ms)
  held = over_plunge(tab).map(is_droplet)
  expect held.count(is_wet => is_wet) >= 5

  wait(10s)
  expect over_plunge(tab).map(is_droplet) == held

  tab.press("p")
  wait(1s)
  expect not over_plunge(tab).any(is_droplet) and ripples_beside_plunge(tab) > 0
}

test "there's no spray over a head that rests in the river, before a resize or after it" {
  set_time_limit(5m)
  tab = open_calm_sky()
  var mouse = high_above_river(tab)
  plunge(edit mouse)
  wait(5s)
  expect not colors_in(tab, (760, 660), (860, 684)).any(is_droplet)

  tab.resize(390, 800)
  for _ in 0..3 {
    wait(134ms)
    expect not colors_in(tab, (210, 660), (280, 684)).any(is_droplet)
  }

  expect colors_in(tab, (220, 688), (270, 728)).any(is_sunken_flank)
}

// The air under the head, which has climbed far out of the spray's reach.
fn under_risen_head(tab: BrowserTab) -> List<TestColor> { colors_in(tab, (1100, 250), (1180, 370)) }

test "drips fall from a head that has come out, and later there are none" {
  set_time_limit(5m)
  tab = open_calm_sky()
  var mouse = high_above_river(tab)
  plunge(edit mouse)
  wait(1s)
  climb(edit mouse)
  wait(800ms)
  expect under_risen_head(tab).count(is_droplet) >= 3
  wait(3s)
  expect not under_risen_head(tab).any(is_droplet)
}
