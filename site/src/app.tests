// These measure how the words and buttons are laid out.
import test_tabs { BoundingBox, css, open_tab }

with test_tabs

test "the words and buttons fit a small phone" {
  tab = open_tab("/")
  tab.resize(320, 568)
  buttons = tab.bounding_box(css(".buttons"))
  expect buttons.x + buttons.width <= 320.0 and not buttons.overlaps(tab.bounding_box(css("h1")))
  expect not tab.overflows_horizontally(css("header, footer"))
}

test "on a phone that's on its side, the words keep clear of the clouds and stay in the river" {
  tab = open_tab("/")
  tab.resize(844, 390)
  words = tab.bounding_box(css("#hint"))
  expect words.y + words.height < 55.0
  expect tab.bounding_box(css("footer")).y > 355.0
}

// How far apart two boxes are, across or down.
fn gap_between(a: BoundingBox, b: BoundingBox) -> F64 {
  across = max(a.x - b.x - b.width, b.x - a.x - a.width)
  max(across, max(a.y - b.y - b.height, b.y - a.y - a.height))
}

test "there's air between the advice's patch, the title's patch and the buttons" {
  (width, height) = each((1280, 800), (390, 800), (320, 568), (844, 390))
  tab = open_tab("/")
  tab.resize(width, height)
  (title, advice) = (tab.bounding_box(css("h1")), tab.bounding_box(css("#hint")))
  buttons = tab.bounding_box(css(".buttons"))

  // A patch reaches 5 pixels past its words.
  expect gap_between(title, advice) >= 5.0 + 8.0 + 5.0
  expect gap_between(advice, buttons) >= 5.0 + 8.0 and gap_between(title, buttons) >= 5.0 + 6.0
  harvests = tab.bounding_box(css("#harvests"))
  for other in [advice, buttons, tab.bounding_box(css("footer"))] {
    expect gap_between(harvests, other) >= 5.0 + 8.0 + 5.0
  }
}
