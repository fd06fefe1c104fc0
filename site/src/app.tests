import test_tabs { BrowserTab, css, open_tab, wait }

with test_tabs

// The drops in cloud, rain and river, and then their total.
fn ledger(tab: BrowserTab) -> List<Int> {
  tab.texts(css("footer dd")).map(text => text.replace(",", "").to_int() else panic("not a number"))
}

test "the ledger starts with five clouds, and the first mist comes out of the river" {
  tab = open_tab("/")
  expect tab.texts(css("footer dt")) == ["Cloud", "Rain", "River", "Drops"]
  expect ledger(tab) == [1400, 0, 600, 2000]
  wait(1s)
  expect ledger(tab) == [1418, 0, 582, 2000]
}
