// These open and close the help.
import test_tabs { css, open_tab }

with test_tabs

test "the help opens and closes" {
  tab = open_tab("/")
  tab.click("How to play")
  expect tab.is_visible(css("dialog"))
  for words in ["Tie a knot", "rice terrace", "Dive into the river", "Tie or untie the knot"] {
    expect tab.has_text(css("dialog"), words)
  }

  tab.click("Back to the sky")
  expect not tab.is_visible(css("dialog"))
  tab.press("?")
  expect tab.is_visible(css("dialog"))
  tab.press("escape")
  expect not tab.is_visible(css("dialog"))
}

test "in a short window the help opens at its heading, and the keyboard still reaches its button" {
  (width, height) = each((844, 390), (320, 568), (1280, 600))
  tab = open_tab("/")
  tab.resize(width, height)
  tab.click("How to play")
  expect tab.bounding_box(css("dialog h2")).y > tab.bounding_box(css("dialog")).y
  tab.press("tab")
  tab.press("enter")
  expect not tab.is_visible(css("dialog"))
}
