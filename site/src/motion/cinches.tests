// These watch the loop that the body really makes around two clouds.
import math { tau }
import ../rules/plane { Point, direction, distance, point, turn_between }
import ../rules/water { Form }
import ./player { Player }
import ./world { World }

// How far inside a band stretched around the loop its deepest corner is.
fn waist_of(noose: Loop) -> F64 {
  var depths = List.filled(noose.corners.size, 1e9)
  for degrees in 0..360 by 3 {
    way = direction(F64(degrees).to_radians())
    heights = noose.corners.map(corner => corner.dot(way))
    top = heights.max() else panic("no corners")
    for i, height in heights { depths[i] = min(depths[i], top - height) }
  }

  depths.max() else panic("no corners")
}

// The most that the body turns at one of the loop's joints, in radians.
fn sharpest_bend(noose: Loop) -> F64 {
  joints = noose.corners[1..]
  bends = List.filled_by(joints.size - 2, i => {
    turn_between(joints[i + 1] - joints[i], joints[i + 2] - joints[i + 1]).abs()
  })

  bends.max() else panic("no bends")
}

// Whether each puff can be reached from the first, through puffs whose large lobes overlap.
fn is_one_mass(forms: [Form]) -> Bool {
  var mass: List<Form> = [forms[0]], done = 0
  while done < mass.size {
    from = copy mass[done]
    for to in forms {
      gap = distance(from.position + from.bulge, to.position + to.bulge)
      if gap < 0.88 * (from.radius + to.radius) and not mass.has(to) { mass.push(to) }
    }

    done += 1
  }

  mass.size == forms.size
}

// A dent of half the body's thickness is a waist, and a bend of 40 degrees at one joint is a kink.
// The head itself turns by up to 30.
const deepest_dent = 16.0
const sharpest_turn = 40.0.to_radians()

// Two clouds, and what has become of them so far.
type Pair {
  clouds: (Int, Int),
  // This is the waist that the player drew, and is none until the loop closes around both clouds.
  first_waist: F64? = none,
}

// The puffs that a grip holds of the two clouds, which began with 14 each.
fn Pair.held_by(self, grip: Grip, world: World) -> List<Form> {
  forms = grip.caught.map(index => world.water.puffs[index].form)
  forms.filter(form => form.haze == 0.0 and (form.home == @clouds.0 or form.home == @clouds.1))
}

// Call this after each frame.
fn Pair.check(edit self, world: World) {
  // While the head runs alongside the tail, the two may cross and part again.
  grip = world.grips.first_where(grip => @held_by(grip, world).size >= 22) else {
    expect world.wrung == 0
    return
  }

  waist = waist_of(grip.noose)
  first_waist = @first_waist else waist
  @first_waist = first_waist
  expect waist < max(deepest_dent, first_waist + 5.0)
  if world.wrung > 0 {
    expect is_one_mass(@held_by(grip, world))
    expect waist < deepest_dent
  }

  expect sharpest_bend(grip.noose) < sharpest_turn
}

// This is mirrored about x = 650 if `side` is -1.
fn mirrored(x: F64, side: F64) -> F64 { 650.0 + (x - 650.0) * side }

fn around_lower_clouds(angle: F64, side: F64) -> Point {
  point(mirrored(650.0 - angle.sin() * 390.0, side), 410.0 + angle.cos() * 130.0)
}

test "an oval around the two lower clouds stays round, and makes them one before it rains" {
  set_time_limit(2m)
  side = each(1.0, -1.0)
  var player = Player(frame_rate: each(30, 60, 144)), pair = Pair { clouds: (1, 3) }
  player.wait(0.1, now => pair.check(now.world))
  player.move_to(0.3, mirrored(700, side), 540, now => pair.check(now.world))
  player.wait(each(0.0, 0.5), now => pair.check(now.world))
  player.move(2, part => around_lower_clouds(part * 1.2 * tau, side), now => pair.check(now.world))
  player.move_to(1, mirrored(1200, side), 100, now => pair.check(now.world))
  player.wait(1, now => pair.check(now.world))
  expect player.world.wrung > 100
  expect pair.first_waist is some(waist) and waist < deepest_dent
}

// The clouds that have no other between them, in a wide window and then a tall one.
const neighbors = [
  (1280, 0, 1), (1280, 1, 2), (1280, 2, 3), (1280, 3, 4), (1280, 1, 3), (1280, 0, 2), (1280, 2, 4),
  (390, 0, 1), (390, 0, 2), (390, 0, 3), (390, 0, 4), (390, 1, 3), (390, 2, 4), (390, 3, 4),
]

// The oval that the player draws around two clouds. With a pinch, it follows their outline in
// between them.
data Course { center: Point, axis: Point, size: Point, pinch: F64 }

fn Course.at(self, angle: F64) -> Point {
  swell = point(1, 1.0 + @pinch * (0.5 + (2.0 * angle).cos()))
  @center + (direction(angle) * @size * swell).rotate(@axis)
}

test "a loop around any two neighbors gathers them, in each window, direction, shape and speed" {
  set_time_limit(5m)
  (width, one, other) = neighbors[each(0..neighbors.size)]
  var player = Player.in_window(width, 800), pair = Pair { clouds: (one, other) }
  unit = 1.0 / player.scale()
  (spin, speed) = (each(1.0, -1.0), each(500.0, 1200.0) * unit)

  (from, to) = (player.home_of(one, 3), player.home_of(other, 3))
  (center, axis) = (from.mix(to, 0.5), (to - from).normalize_or_zero())
  size = point(distance(from, to) / 2.0 + 155.0 * unit, 150.0 * unit)
  course = Course { center, axis, size, pinch: each(0.0, 0.3) }

  // It comes from a corner, so that its turn there isn't part of the loop, and joins on a tangent.
  player.move_to(1, 0.98 * F64(width), 680, now => pair.check(now.world))
  seen = (player.at - center).rotate(axis * point(1, -1)) / size
  start = plane.angle_of(seen) + spin * (1.0 / seen.length()).acos()
  player.head_for(
    center + (direction(start) * size).rotate(axis),
    speed,
    now => pair.check(now.world),
  )
  seconds = 1.2 * tau * size.length() / 1.5 / speed
  player.move(
    seconds,
    part => course.at(start + spin * part * 1.2 * tau),
    now => pair.check(now.world),
  )

  // It pulls straight on.
  onward = (direction(start + spin * 1.45 * tau) * size).rotate(axis).normalize_or_zero()
  player.head_for(player.at + onward * (800.0 * unit), speed, now => pair.check(now.world))
  player.wait(0.5, now => pair.check(now.world))
  expect player.world.wrung > 0
}
