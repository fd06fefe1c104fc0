// These work the page's controls, apart from the knot's, which are in carrying.tests.
import test_tabs { BrowserTab, css, open_blank_tab, open_tab, wait }
import ./page { after_first_mist, at_start, click_at, hint, ledger, open_calm_sky }
import ./paint/pixels { colors_in, is_pearl, pixel }

with test_tabs

// Leading the pearl

test "the pearl comes to the mouse after a click, and then follows it" {
  tab = open_tab("/")
  tab.point_at(css("#sky"), 100, 600)
  wait(300ms)
  expect not is_pearl(pixel(tab, 100, 600))

  tab.pointer_down()
  tab.pointer_up()
  wait(300ms)
  expect is_pearl(pixel(tab, 100, 600))

  tab.point_at(css("#sky"), 1100, 600)
  wait(300ms)
  expect is_pearl(pixel(tab, 1100, 600))
}

test "a finger leads the pearl, and another can after the first is interrupted" {
  set_time_limit(60s)
  tab = open_tab("/")
  tab.set_frame_rate(10)
  tab.finger_down(css("#sky"), 200, 600)
  tab.finger_down(css("#sky"), 900, 600, finger: 2)
  tab.finger_move(css("#sky"), 100, 500)
  tab.finger_move(css("#sky"), 1000, 600, finger: 2)
  wait(300ms)
  expect is_pearl(pixel(tab, 100, 500))

  tab.cancel_touch()
  tab.finger_down(css("#sky"), 1100, 600, finger: 3)
  wait(300ms)
  expect is_pearl(pixel(tab, 1100, 600))
}

test "an arrow takes the pearl, which stays inside the window and doesn't stick to a lifted key" {
  set_time_limit(60s)
  tab = open_tab("/")
  tab.set_frame_rate(10)
  tab.key_down("left")
  tab.key_down("up")
  wait(2500ms)
  expect is_pearl(pixel(tab, 1, 1))

  tab.key_up("up")
  tab.key_up("left")
  tab.key_down("down")
  wait(2500ms)
  expect is_pearl(pixel(tab, 1, 798))
}

test "a held arrow goes on steering after the mouse is nudged" {
  set_time_limit(60s)
  tab = open_tab("/")
  tab.set_frame_rate(10)
  tab.key_down("left")
  tab.point_at(css("#sky"), 742, 528)
  tab.key_repeat("left")
  wait(2500ms)
  expect is_pearl(pixel(tab, 1, 528))
}

test "an arrow that's held when the help opens stops steering" {
  tab = open_tab("/")
  tab.set_frame_rate(10)
  tab.key_down("left")
  tab.press("?")
  wait(1s)
  expect is_pearl(pixel(tab, 742, 528))
}

// Which pixels have the pearl's white, straight down from (640, 400) to (640, 600).
fn pearl_below_400(tab: BrowserTab) -> List<Bool> {
  colors_in(tab, (640, 400), (641, 600), step: 1).map(is_pearl)
}

test "an arrow that's held when the window loses the focus stops steering" {
  set_time_limit(2m)
  tab = open_calm_sky()
  click_at(tab, 640, 600)
  wait(1s)
  tab.key_down("up")
  wait(300ms)

  // Hiding the tab takes the focus away. The key's release never arrives.
  tab.hide()
  tab.show()
  wait(2s)
  stopped = pearl_below_400(tab)
  expect stopped.has(true) and not stopped[0] and not is_pearl(pixel(tab, 640, 600))
  wait(2s)
  expect pearl_below_400(tab) == stopped
}

// Pausing, and who has the pearl

test "the world waits while its tab is hidden" {
  tab = open_tab("/")
  wait(50ms)
  tab.hide()
  wait(1m)
  tab.show()
  wait(50ms)
  expect ledger(tab) == at_start
}

test "pausing stops the world, and a press on the sky starts it again" {
  tab = open_tab("/")
  tab.set_frame_rate(10)
  tab.click("Pause")
  wait(1m)
  expect ledger(tab) == at_start
  expect hint(tab) == "Paused. Press the sky to go on."

  // A new size wipes the canvas, which has to be painted again although nothing is moving.
  tab.resize(640, 400)
  wait(100ms)
  expect pixel(tab, 335, 104).r > 200

  tab.click(css("#sky"))
  wait(1200ms)
  expect ledger(tab) == after_first_mist
  expect hint(tab) == "Circle a cloud until the dragon crosses its own body."
}

test "the pearl can be handed back to the dragon, by button or key" {
  tab = open_tab("/")
  button = "Let the dragon fly itself"
  tab.click(css("#sky"))
  expect tab.attribute(button, "aria-pressed") == "false"
  tab.click(button)
  tab.point_at(css("#sky"), 300, 300)
  expect tab.attribute(button, "aria-pressed") == "true"
  expect hint(tab) == "Wring clouds over the terraces. Press the sky to take the pearl."
  tab.press("d")
  expect tab.attribute(button, "aria-pressed") == "false"
}

test "an arrow with Alt, Ctrl or Meta neither takes the pearl nor ends a pause" {
  tab = open_tab("/")
  (button, chords) = ("Let the dragon fly itself", ["alt+up", "ctrl+up", "meta+up"])
  for chord in chords {
    tab.press(chord)
    expect tab.attribute(button, "aria-pressed") == "true"
  }

  tab.click("Pause")
  for chord in chords {
    tab.press(chord)
    expect tab.attribute("Pause", "aria-pressed") == "true"
    expect tab.attribute(button, "aria-pressed") == "true"
  }

  tab.press("up")
  expect tab.attribute("Pause", "aria-pressed") == "false"
  expect tab.attribute(button, "aria-pressed") == "false"
}

test "there's no opening show for someone who has asked for less motion" {
  tab = open_blank_tab()
  tab.set_reduced_motion(true)
  tab.visit("/")
  expect tab.attribute("Let the dragon fly itself", "aria-pressed") == "false"
}

test "sound is off until it's asked for" {
  tab = open_tab("/")
  for is_on in ["false", "true", "false", "true"] {
    expect tab.attribute("Sound", "aria-pressed") == is_on
    tab.click("Sound")
    wait(50ms)
  }
}

// A key that's still held

test "a held arrow doesn't undo Pause, and a fresh press does" {
  tab = open_tab("/")
  tab.set_frame_rate(10)
  tab.click(css("#sky"))
  tab.key_down("left")
  tab.click("Pause")
  for _ in 0..3 {
    tab.key_repeat("left")
    wait(500ms)
  }

  expect hint(tab) == "Paused. Press the sky to go on."
  expect is_pearl(pixel(tab, 742, 528)) and ledger(tab) == at_start

  tab.key_up("left")
  tab.key_down("left")
  wait(1200ms)
  expect not is_pearl(pixel(tab, 742, 528)) and ledger(tab) == after_first_mist
}

test "a held arrow doesn't take the pearl back from the dragon, and a fresh press does" {
  tab = open_tab("/")
  button = "Let the dragon fly itself"
  tab.click(css("#sky"))
  tab.key_down("left")
  tab.click(button)
  tab.key_repeat("left")
  expect tab.attribute(button, "aria-pressed") == "true"
  tab.key_down("up")
  expect tab.attribute(button, "aria-pressed") == "false"
}

fn buttons_down(tab: BrowserTab) -> List<Text?> {
  ["Let the dragon fly itself", "Pause", "Sound"][..].map(
    name => tab.attribute(name, "aria-pressed")
  )
}

test "whichever key is held and whichever buttons are clicked, its repeat changes none of them" {
  set_time_limit(3m)
  held = each("left", "right", "up", "down", "d", "p", "s")
  tab = open_tab("/")
  tab.set_frame_rate(1)
  tab.key_down(held)

  // These clicks go through all four ways that the first two buttons can be.
  for button in ["Pause", "Pause", "Let the dragon fly itself", "Pause", "Pause", "Sound"] {
    tab.click(button)
    before = buttons_down(tab)
    tab.key_repeat(held)
    expect buttons_down(tab) == before
  }
}
