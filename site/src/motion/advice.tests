import math { tau }
import ../rules/plane { direction, point }
import ./player { Player, tied_after }

test "the advice follows a cloud from its catch to its last drop" {
  var player = Player(), heard = List<Advice>()
  player.circle_top_cloud(1)

  // It finishes the loop and pulls away, and this ends before fresh mist rises into the loop.
  for step in 1..=400 {
    on_circle = point(650, 210) + direction(1.57 + 0.065 * F64(min(step, 30))) * 160.0
    player.step_to(on_circle + point(9, -1) * F64((step - 30).clamp(0, 60)))
    if heard.last() != Advice.of(player.world) { heard.push(Advice.of(player.world)) }
  }

  expect heard == [:no_catch, :loose, :raining(1), :spent]
}

test "the advice counts the coils of a cloudburst" {
  var player = Player(seed: each(1, 2, 3))
  player.move_to(0.4, 650, 330)
  player.circle(point(650, 210), 120, 3.3, 3.3)
  expect Advice.of(player.world).words() == "3 coils. A cloudburst!"
}

test "the advice says that a catch is too wide, in place of offering a knot" {
  var player = Player.in_window(1280, 200, seed: each(1, 2, 3))
  player.wait(4)
  player.move_to(0.6, 540, 140)
  player.move(3, part => point(540, 80) + direction((0.25 + part * 1.1) * tau) * point(165, 60))
  expect player.world.knot_failed is none
  expect Advice.of(player.world).words()
    == "Too wide to tie in this window. Wring it here, or catch less."
}

test "the advice says when a tied cloud is over a terrace" {
  var player = tied_after(1.3)
  for (x, advice) in [(480.0, Advice.tied), (320.0, :aimed)] {
    player.move_to(1, x, 160)
    player.wait(3)
    expect Advice.of(player.world) == advice
  }
}

test "the advice says why a knot has come undone, for five seconds or until one is tied" {
  var player = tied_after(1.3)
  player.resize(8000, 60)
  expect not player.world.is_tied() and Advice.of(player.world) == :too_wide

  player.resize(1280, 800)
  player.move_to(1, 800, 550)
  player.circle_top_cloud(1.3)
  player.wait(1.4)
  expect Advice.of(player.world) == :too_wide
  if each(false, true) {
    player.wait(0.2)
  } else {
    player.world.toggle_knot()
    expect player.world.is_tied()
    player.world.toggle_knot()
  }

  expect Advice.of(player.world) != :too_wide
}
