// The pilot shows how it's done. All that it can do is move the pearl, as a person would.
import math { tau }
import ../rules/plane { Point, direction, distance, point, turn_between }
import ./easing { approach }
import ./sky { cloud_count }
import ./world { World }

const orbit = 150.0
const cruising_speed = 560.0

// It flies to a cloud, circles that, pulls away, and then dawdles while the rain falls.
type Stage = approaching | circling(angle: F64) | pulling(seconds: F64)

pub type Pilot {
  // How many clouds it has finished with.
  round: Int = 0,
  // The number of the cloud that it's after. This one is near where the dragon starts.
  target: Int = 3,
  stage: Stage = :approaching,
  heading: F64 = 0.0,
  speed: F64 = 0.0,
}

pub fn Pilot.new() -> Pilot { Pilot {} }

// Returns where the pearl should be after `seconds`.
pub fn Pilot.fly(edit self, world: World, seconds: F64) -> Point {
  cloud = world.sky.home(@target, world.time)
  exit = farthest_cloud(cloud, world)
  (course, speed) = match @stage {
    :pulling(time) => (exit - world.pearl, if time < 0.85 { cruising_speed } else { 70.0 })
    else => (around(cloud, world.pearl, @spin()), cruising_speed)
  }

  widest = seconds * @speed / 75.0
  @heading += turn_between(direction(@heading), course).clamp(-widest, widest)
  approach(edit @speed, speed, seconds, 0.25)
  pearl = world.pearl + direction(@heading) * (@speed * seconds)

  match @stage {
    :approaching => if distance(pearl, cloud) < orbit * 1.25 { @stage = :circling(0) }
    :circling(angle) => {
      is_aimed = turn_between(direction(@heading), exit - pearl).abs() < 0.6
      swept = turn_between(world.pearl - cloud, pearl - cloud) * @spin()
      @stage = if angle > @least_angle() and is_aimed {
        :pulling(0)
      } else {
        :circling(angle + swept)
      }
    }
    :pulling(time) if time < 3.0 => @stage = :pulling(time + seconds)
    :pulling(_) => {
      @round += 1
      @target = fullest_cloud(world)
      @stage = :approaching
    }
  }

  pearl
}

// Heading for this leaves room for a long pull.
fn farthest_cloud(spot: Point, world: World) -> Point {
  homes = List.filled_by(cloud_count, cloud => world.sky.home(cloud, world.time))
  homes.max_by(home => distance(home, spot)) else panic("there are no clouds")
}

// This passes over a cloud that's too near to be circled from outside.
fn fullest_cloud(world: World) -> Int {
  var fullest = 0, most = -1
  for cloud in 0..cloud_count {
    home = world.sky.home(cloud, world.time)
    nearby = world.water.puffs.filter(puff => distance(puff.form.position, home) < orbit)
    drops = nearby.sum(puff => puff.drops)
    if drops > most and distance(home, world.pearl) > orbit * 1.8 {
      fullest = cloud
      most = drops
    }
  }

  fullest
}

// This is 1 for clockwise, and -1 for counterclockwise.
fn Pilot.spin(self) -> F64 {
  if @round % 2 == 0 { -1 } else { 1 }
}

// It shows a single coil and then a double, by turns.
fn Pilot.least_angle(self) -> F64 { tau * (0.9 + F64(@round % 2) * 0.8) }

// The way to fly from `spot`, to join a circle around `center` and stay on it.
fn around(center: Point, spot: Point, spin: F64) -> Point {
  outward = (spot - center).normalize_or_zero()
  astray = (distance(spot, center) - orbit) / 70.0
  point(-outward.y, outward.x) * spin - outward * min(astray, 2.5)
}
