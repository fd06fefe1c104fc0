import ../rules/plane { origin }

fn heap_of_wisps(count: Int) -> Water {
  var water = Water()
  for _ in 0..count { water.evaporate(6, Form { position: origin, radius: 20 }) }
  water
}

test "wisps merge into a few ordinary puffs, and not into one giant" {
  var water = heap_of_wisps(20)
  for _ in 0..50 {
    merge_wisps(edit water, List.filled_by(water.puffs.size, index => index))
  }

  expect water.cloud() == 120 and water.puffs.size <= 10
  expect water.puffs.all(puff => puff.drops <= 26)
}

test "a caught wisp neither gives nor takes" {
  var water = heap_of_wisps(3)
  merge_wisps(edit water, [1, 2])
  expect water.puffs.map(puff => puff.drops) == [6, 5, 7]
}

test "mist rises from the surface, for the cloud that has least" {
  var water = Water(), rng = random.new(1)
  for home, drops in [90, 50, 70, 40, 60] {
    water.evaporate(drops, Form { position: origin, home })
  }

  raise_mist(edit water, edit rng, Sky { width: 1440, height: 900 }, 750)
  expect (water.puffs[5].form.home, water.puffs[5].form.position.y) == (3, 750.0)
}
