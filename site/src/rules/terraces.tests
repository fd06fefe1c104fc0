// This is a terrace's reach in a wide window.
const wide: Reach = 6.25

fn Bank.counts(self) -> List<Int> { @terraces.map(terrace => terrace.drops) }
fn Bank.middles(self) -> List<Int> { @terraces.map(terrace => terrace.middle) }

fn Bank.pour(edit self, index: Int, drops: Size) {
  @water(List.filled(drops, F64(@terraces[index].middle)), wide)
}

test "a terrace is an eighth of the longer side, or a fifth of the width if that's less" {
  (width, height, pixels) = each(
    (1280.0, 800.0, 160.0),
    (390.0, 800.0, 78.0),
    (800.0, 800.0, 100.0),
    (800.0, 1000.0, 125.0),
  )
  expect (2.0 * reach_in(width, height) * width / 100.0).is_near(pixels, 1e-9)
}

test "a drop on either edge waters a terrace, and one just outside doesn't" {
  var bank = Bank()
  bank.water([239.99, 240.0, 400.0, 400.01, 640.0, 879.99, 1040.01][..].map(x => x / 12.8), wide)
  expect bank.counts() == [2, 1, 0]
}

test "a terrace ripens at 300 drops, and further drops count for nothing" {
  var bank = Bank()
  bank.pour(0, 7)
  bank.pour(1, 295)
  expect not bank.terraces[1].is_ripe()
  bank.pour(1, 12)
  expect bank.terraces[1].is_ripe() and bank.counts() == [7, 300, 0] and bank.harvests == 0
}

test "the last drop of the third terrace brings one harvest, and new terraces five seconds later" {
  var bank = Bank()
  for index, drops in [300, 299, 300] { bank.pour(index, drops) }
  bank.wait(60)
  expect bank.harvests == 0 and bank.counts() == [300, 299, 300]

  bank.pour(1, 1)
  expect bank.harvests == 1
  bank.wait(4.75)
  bank.pour(1, 50)
  expect bank.harvests == 1 and bank.counts() == [300, 300, 300]
  bank.wait(0.25)
  expect bank.harvests == 1 and bank.counts() == [0, 0, 0]
}

test "after every harvest the terraces wait five seconds, and none comes back where one stood" {
  var bank = Bank()
  for harvests in 1..=13 {
    before = bank.middles()
    for index in 0..3 { bank.pour(index, 300) }
    bank.wait(4.5)
    expect bank.harvests == harvests and bank.middles() == before
    bank.wait(0.5)
    expect bank.middles().all(middle => before.all(other => (middle - other).abs() >= 5))
  }
}
