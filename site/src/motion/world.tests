import math { tau }
import ../rules/plane { distance }

const frame = 1.0 / 60.0
const hand_speed = 700.0

// This is the cloud at the top of the sky, in the middle.
const target = 2

fn new_world() -> World { World(Sky.for_window(1440, 900), 1) }

fn World.rest(edit self, seconds: Int) {
  for _ in 0..seconds * 50 { @advance(0.02, @pearl) }
}

fn World.lead_to(edit self, goal: Point) {
  while distance(@pearl, goal) > 12.0 {
    @advance(frame, @pearl + (goal - @pearl).normalize_or_zero() * (hand_speed * frame))
  }
}

// Comes in over the target from the left, and circles it clockwise.
fn World.circle_target(edit self, turns: F64, radius: F64 = 170.0, speed: F64 = hand_speed) {
  center = @sky.home(target, @time)
  @lead_to(center + point(-420, 200))
  @lead_to(center + point(-300, -radius + 40.0))
  @lead_to(center + point(0, -radius))
  var angle = 0.0
  while angle < turns * tau {
    angle += speed * frame / radius
    @advance(frame, center + direction(angle - tau / 4.0) * radius)
  }
}

fn World.pull_away(edit self) { @lead_to(point(1400, 150)) }

// The mean distance of the target's puffs from their middle.
fn World.spread(self) -> F64 {
  spots = @water.puffs[target * 14..target * 14 + 14].map(puff => puff.form.position)
  math.sum(spots.map(spot => distance(spot, plane.middle(spots)))) / 14.0
}

test "most of a circle catches nothing" {
  var world = new_world()
  world.circle_target(0.75)
  expect world.grips.is_empty()
}

test "a loop gathers its cloud as it tightens, and darkens no other" {
  var world = new_world()
  world.circle_target(1)
  loose = world.spread()
  world.pull_away()
  expect world.grips.map(grip => Int(grip.coils)) == [1]
  expect world.spread() < loose * 0.6
  for puff in world.water.puffs[..70] {
    expect (puff.form.gloom > 0.5) == (puff.form.home == target)
  }
}
