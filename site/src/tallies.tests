// These read the terraces' counts, and measure their boxes. Their picture is in
// paint/paddies.tests.
import test_tabs { css }
import ./page { open_calm_sky }

with test_tabs

test "three bare terraces stand at a quarter, a half and three quarters of the width" {
  set_time_limit(2m)
  (window, width) = each((1280, 160.0), (390, 78.0))
  tab = open_calm_sky(window, 800)
  expect tab.texts(css("#terraces li"))
    == ["Left terrace: 0 / 300", "Middle terrace: 0 / 300", "Right terrace: 0 / 300"]
  expect tab.texts(css("#harvests")) == ["0 harvests"]

  for index, box in tab.bounding_boxes(css("#terraces li")) {
    left = F64(window * (index + 1)) / 4.0 - width / 2.0
    expect box.x.is_near(left, 0.1) and box.width.is_near(width, 0.1)
  }
}

test "in any window the terraces are above the river and the ledger, and their counts are apart" {
  set_time_limit(2m)
  (width, height) = each((1280, 800), (320, 568), (844, 390), (500, 400), (1280, 200))
  tab = open_calm_sky(width, height)
  counts = tab.bounding_boxes(css(".tally"))
  for index, box in tab.bounding_boxes(css("#terraces li")) {
    foot = box.y + box.height
    expect foot <= 0.855 * F64(height) and foot <= tab.bounding_box(css("footer")).y - 5.0
    expect counts[index].y + counts[index].height + 5.0 <= box.y
    expect index == 0 or not counts[index].overlaps(counts[index - 1])
  }
}
