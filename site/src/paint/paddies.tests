// These read the terraces' picture back from the page.
import test_tabs { BrowserTab, TestColor, becomes_true, css, open_blank_tab, wait }
import ../page { Pointer, open_calm_sky, tallies }
import ./pixels { is_earth, is_green_rice, is_lantern, is_ripe_rice, pixel }

with test_tabs

// How many of 60 places on a terrace have a color that's wanted.
fn count_on(tab: BrowserTab, terrace: Int, is_wanted: fn(TestColor) -> Bool) -> Int {
  box = tab.bounding_boxes(css("#terraces li"))[terrace]
  var count = 0
  for column in 0..5 {
    for row in 0..12 {
      (across, down) = (0.3 + 0.1 * F64(column), 0.4 + 0.045 * F64(row))
      color = pixel(tab, box.x + box.width * across, box.y + box.height * down)
      count += Int(is_wanted(color))
    }
  }

  count
}

test "a terrace is painted bare at first, and its foot is as wide as its count's box" {
  set_time_limit(2m)
  tab = open_calm_sky(each(1280, 390), 800)
  boxes = tab.bounding_boxes(css("#terraces li"))
  expect boxes.size == 3
  for box in boxes {
    solid = [-2.0, 2.0, box.width - 2.0, box.width + 2.0][..].map(x => {
      pixel(tab, box.x + x, box.y + box.height - 3.0).a == 255
    })

    expect solid == [false, true, true, false]
  }

  expect count_on(tab, 2, is_earth) > 10 and count_on(tab, 2, is_green_rice) == 0
}

test "rain turns the terrace under it green, and leaves the others bare" {
  set_time_limit(3m)
  tab = open_calm_sky()
  var mouse = Pointer.mouse(tab)
  mouse.circle_top_cloud(2.2)
  mouse.move_to(1, 120, 120)
  wait(5s)
  expect tallies(tab) is [0, 151..=240, 0]
  expect count_on(tab, 1, is_green_rice) > 20 and count_on(tab, 1, is_earth) == 0
  expect count_on(tab, 1, is_ripe_rice) == 0

  // The tail lies across the left one.
  expect count_on(tab, 2, is_earth) > 10

  tab.reload()
  expect tallies(tab) == [0, 0, 0]
}

fn harvests(tab: BrowserTab) -> Text { tab.texts(css("#harvests"))[0] }

// How many places in a band of the sky have the color of a lantern's paper.
fn lanterns_between(tab: BrowserTab, top: Int, bottom: Int) -> Int {
  var count = 0
  for box in tab.bounding_boxes(css("#terraces li")) {
    for across in 0..15 {
      for y in top..bottom by 4 {
        count += Int(is_lantern(pixel(tab, box.x + F64(across) * 4.0, F64(y))))
      }
    }
  }

  count
}

test "left alone, the dragon brings a harvest, which waits out a pause and gives way to new terraces" {
  set_time_limit(10m)

  // A small window is quicker to paint.
  tab = open_blank_tab()
  tab.resize(480, 400)
  tab.set_frame_rate(10)
  tab.visit("/")
  expect becomes_true(1m, () => tallies(tab)[0] > 100)
  expect lanterns_between(tab, 200, 270) == 0
  expect becomes_true(2m, () => harvests(tab) == "1 harvest")

  wait(3s)
  tab.press("p")
  wait(10s)
  expect tallies(tab) == [300, 300, 300] and harvests(tab) == "1 harvest"
  expect lanterns_between(tab, 200, 270) > 0

  // The dragon may be in front of one.
  expect [0, 1, 2].count(terrace => count_on(tab, terrace, is_ripe_rice) > 15) >= 2

  // This stops the dragon too, though the rain that it has begun may reach the new terraces.
  tab.press("d")
  wait(1500ms)
  expect tallies(tab) == [300, 300, 300]
  wait(900ms)
  expect tallies(tab).all(drops => drops < 100) and harvests(tab) == "1 harvest"

  tab.resize(390, 800)
  wait(200ms)
  for index, box in tab.bounding_boxes(css("#terraces li")) {
    expect (box.x + 39.0).is_near([70.2, 156.0, 249.6][index], 0.1) and box.width.is_near(78, 0.1)
  }
}
