import ./plane { point }

// This has room for 100 drops.
fn square() -> Loop {
  Loop(1, 3, [point(0, 0), point(130, 0), point(130, 100), point(0, 100)])
}

// The first two puffs are inside the square, and a larger one is outside it.
fn sky_with(first: Size, second: Size) -> Water {
  var water = Water()
  water.evaporate(first, Form { position: point(20, 30) })
  water.evaporate(second, Form { position: point(60, 70) })
  water.evaporate(500, Form { position: point(135, 50) })
  water
}

fn Water.counts(self) -> (Int, Int, Int) { (@cloud(), @rain.size, @river) }

test "a loop that's exactly full makes no rain" {
  var water = sky_with(50, 50)
  water.wring(square(), each(1, 2, 5))
  expect water.counts() == (600, 0, 1400)
}

test "squeezing takes from the fullest puffs inside, until the rest fits" {
  var water = sky_with(60, 90)
  water.wring(square(), 1)
  expect water.puffs.map(puff => puff.drops) == [60, 87, 500]
  for _ in 0..100 { water.wring(square(), 1) }
  expect water.puffs.map(puff => puff.drops) == [50, 50, 500]
  expect water.counts() == (600, 50, 1350)
}

test "only the rain that has reached the river joins it" {
  var water = sky_with(52, 53)
  water.wring(square(), 5)
  expect water.land_rain(70).size == 3
  expect water.counts() == (600, 2, 1398)
}

test "the river can be emptied, but gives no more than it has" {
  var water = sky_with(700, 700)
  water.evaporate(101, Form { position: origin })
  expect water.counts() == (1900, 0, 100)
  water.evaporate(100, Form { position: origin })
  expect water.counts() == (2000, 0, 0)
}

test "a puff that has seeped away is forgotten" {
  var water = sky_with(1, 9)
  water.seep(0, 1)
  water.seep(0, 1)
  water.forget_dry_puffs()
  expect water.puffs.map(puff => puff.drops) == [10, 500]
}
