// These watch the loop that the body really makes around two clouds.
import math { tau }
import ../rules/plane { Point, direction, distance, point, turn_between }
import ../rules/water { Form }
import ./reins { Reins }
import ./sky { Sky }
import ./world { World }

// How far inside a band stretched around the loop its deepest corner is.
fn waist_of(noose: Loop) -> F64 {
  var depths = List.filled(noose.corners.size, 1e9)
  for degrees in 0..360 by 3 {
    way = direction(F64(degrees).to_radians())
    heights = noose.corners.map(corner => corner.dot(way))
    top = heights.max() else panic("no corners")
    for i, height in heights { depths[i] = min(depths[i], top - height) }
  }

  depths.max() else panic("no corners")
}

// The most that the body turns at one of the loop's joints, in radians.
fn sharpest_bend(noose: Loop) -> F64 {
  joints = noose.corners[1..]
  bends = List.filled_by(joints.size - 2, i => {
    turn_between(joints[i + 1] - joints[i], joints[i + 2] - joints[i + 1]).abs()
  })

  bends.max() else panic("no bends")
}

// Whether each puff can be reached from the first, through puffs whose large lobes overlap.
fn is_one_mass(forms: [Form]) -> Bool {
  var mass: List<Form> = [forms[0]], done = 0
  while done < mass.size {
    from = copy mass[done]
    for to in forms {
      gap = distance(from.position + from.bulge, to.position + to.bulge)
      if gap < 0.88 * (from.radius + to.radius) and not mass.has(to) { mass.push(to) }
    }

    done += 1
  }

  mass.size == forms.size
}

// A dent of half the body's thickness is a waist, and a bend of 40 degrees at one joint is a kink.
// The head itself turns by up to 30.
const deepest_dent = 16.0
const sharpest_turn = 40.0.to_radians()

// A pointer that leads the pearl, and checks after each frame what has become of two clouds.
type Hand {
  world: World,
  clouds: (Int, Int),
  frame_rate: Int = 60,
  reins: Reins = Reins(),
  at: Point = plane.origin,
  // This is the waist that the hand drew, and is none until the loop closes around both clouds.
  first_waist: F64? = none,
}

fn Hand.move(edit self, seconds: F64, path: fn(F64) -> Point) {
  frames = (seconds * F64(@frame_rate)).ceil().to_int_clamped()
  for frame in 1..=frames {
    @at = @world.sky.nearest_to(path(F64(frame) / F64(frames)))
    @reins.press(@at.x / @world.sky.width, @at.y / @world.sky.height, none)
    @world.advance(1.0 / F64(@frame_rate), @reins.lead(@world, 1.0 / F64(@frame_rate)))
    @watch()
  }
}

fn Hand.move_to(edit self, seconds: F64, goal: Point) {
  start = @at
  @move(seconds, part => start.mix(goal, part))
}

// The puffs that a grip holds of the two clouds, which began with 14 each.
fn Hand.held_by(self, grip: Grip) -> List<Form> {
  forms = grip.caught.map(index => @world.water.puffs[index].form)
  forms.filter(form => form.haze == 0.0 and (form.home == @clouds.0 or form.home == @clouds.1))
}

fn Hand.watch(edit self) {
  // While the head runs alongside the tail, the two may cross and part again.
  grip = @world.grips.first_where(grip => @held_by(grip).size >= 22) else {
    expect @world.wrung == 0
    return
  }

  waist = waist_of(grip.noose)
  first_waist = @first_waist else waist
  @first_waist = first_waist
  expect waist < max(deepest_dent, first_waist + 5.0)
  if @world.wrung > 0 {
    expect is_one_mass(@held_by(grip))
    expect waist < deepest_dent
  }

  expect sharpest_bend(grip.noose) < sharpest_turn
}

// A place in a window of 1280 by 800, which is mirrored about x = 650 if `side` is -1.
fn pixel(x: F64, y: F64, side: F64) -> Point { point(650.0 + (x - 650.0) * side, y) * 1.125 }

test "an oval around the two lower clouds stays round, and makes them one before it rains" {
  set_time_limit(2m)
  side = each(1.0, -1.0)
  world = World(Sky.for_window(1280, 800), 1)
  var hand = Hand { world, clouds: (1, 3), frame_rate: each(30, 60, 144) }
  hand.move(0.3, _ => pixel(800, 550, 1))
  hand.move_to(0.3, pixel(700, 540, side))
  hand.move_to(each(0.0, 0.5), hand.at)
  hand.move(2, part => {
    angle = part * 1.2 * tau
    pixel(650.0 - angle.sin() * 390.0, 410.0 + angle.cos() * 130.0, side)
  })

  hand.move_to(1, pixel(1200, 100, side))
  hand.move_to(1, hand.at)
  expect hand.world.wrung > 100
  expect hand.first_waist is some(waist) and waist < deepest_dent
}

// The clouds that have no other between them, in a wide window and then a tall one.
const neighbors = [
  (1280, 0, 1), (1280, 1, 2), (1280, 2, 3), (1280, 3, 4), (1280, 1, 3), (1280, 0, 2), (1280, 2, 4),
  (390, 0, 1), (390, 0, 2), (390, 0, 3), (390, 0, 4), (390, 1, 3), (390, 2, 4), (390, 3, 4),
]

test "a loop around any two neighbors gathers them, in each window, direction, shape and speed" {
  set_time_limit(5m)
  (width, one, other) = neighbors[each(0..neighbors.size)]
  (spin, speed) = (each(1.0, -1.0), each(500.0, 1200.0))

  // With a pinch, the hand follows the clouds' outline in between them.
  pinch = each(0.0, 0.3)

  sky = Sky.for_window(width, 800)
  (from, to) = (sky.home(one, 3), sky.home(other, 3))
  (center, axis) = (from.mix(to, 0.5), (to - from).normalize_or_zero())
  size = point(distance(from, to) / 2.0 + 155.0, 150)

  // It comes from a corner, so that its turn there isn't part of the loop, and joins on a tangent.
  world = World(sky, 1)
  var hand = Hand { at: world.pearl, world, clouds: (one, other) }
  hand.move_to(1, sky.at(0.98, 0.85))
  seen = (hand.at - center).rotate(axis * point(1, -1)) / size
  start = plane.angle_of(seen) + spin * (1.0 / seen.length()).acos()
  entry = center + (direction(start) * size).rotate(axis)
  hand.move_to(distance(hand.at, entry) / speed, entry)
  hand.move(1.2 * tau * size.length() / 1.5 / speed, part => {
    angle = start + spin * part * 1.2 * tau
    swell = point(1, 1.0 + pinch * (0.5 + (2.0 * angle).cos()))
    center + (direction(angle) * size * swell).rotate(axis)
  })

  // It pulls straight on.
  onward = (direction(start + spin * 1.45 * tau) * size).rotate(axis).normalize_or_zero()
  hand.move_to(800.0 / speed, hand.at + onward * 800.0)
  hand.move_to(0.5, hand.at)
  expect hand.world.wrung > 0
}
