import test_tabs { BrowserTab, css, open_tab, wait }

with test_tabs

// The drops in cloud, rain and river, and then their total.
fn ledger(tab: BrowserTab) -> List<Int> {
  tab.texts(css("footer dd")).map(text => text.replace(",", "").to_int() else panic("not a number"))
}

test "the ledger starts with five clouds, and the first mist comes out of the river" {
  tab = open_tab("/")
  expect tab.texts(css("footer dt")) == ["Cloud", "Rain", "River", "Drops"]
  expect ledger(tab) == [1400, 0, 600, 2000]
  wait(1s)
  expect ledger(tab) == [1418, 0, 582, 2000]
}

// Whether the pearl's white is at this place in the window.
fn shows_pearl(tab: BrowserTab, x: F64, y: F64) -> Bool {
  color = tab.color_at(css("#sky"), x, y)
  color.r == 255 and color.g >= 248 and color.b >= 240
}

test "the pearl is drawn" {
  tab = open_tab("/")
  expect shows_pearl(tab, 1280.0 * 0.58, 800.0 * 0.66)
  expect not shows_pearl(tab, 1100, 600)
}
