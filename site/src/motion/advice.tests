import ./pilot { Pilot }
import ./player { Player }
import ./sky { Sky }

test "the advice follows a cloud from its catch to its last drop" {
  var world = World(Sky.for_window(1280, 800), 1), pilot = Pilot()
  var heard = List<Advice>()

  // This ends before fresh mist rises into the loop, and starts another shower.
  for step in 0..480 {
    world.advance(0.02, if step < 220 { pilot.fly(world, 0.02) } else { world.pearl })
    if heard.last() != Advice.of(world) { heard.push(Advice.of(world)) }
  }

  expect heard == [:no_catch, :loose, :raining(1), :spent]
}

test "the advice says when a tied cloud is over a terrace" {
  var player = Player()
  player.circle_top_cloud(1.3)
  player.world.toggle_knot()
  for (x, advice) in [(480.0, Advice.tied), (320.0, :aimed)] {
    player.move_to(1, x, 160)
    player.wait(3)
    expect Advice.of(player.world) == advice
  }
}
