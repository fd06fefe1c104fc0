import ./player { Player }

test "tying a knot rouses a dragon that was idle" {
  var player = Player()
  player.circle_top_cloud(1.3)
  var idling = Idling(player.world)
  expect idling.is_idle()
  player.world.toggle_knot()
  idling.follow(player.world, 0.02)
  expect not idling.is_idle()
}
