// The counts are also read as it rains, in wringing.tests.
import test_tabs { css, open_tab, wait }
import ./page { after_first_mist, at_start, ledger }

with test_tabs

test "the ledger starts with five clouds, and the first mist comes out of the river" {
  tab = open_tab("/")
  expect tab.texts(css("footer dt")) == ["Cloud", "Rain", "River", "Drops"]
  expect tab.texts(css(".rain dt")) == ["Rain"] and tab.texts(css(".river dt")) == ["River"]
  expect ledger(tab) == at_start
  wait(1s)
  expect ledger(tab) == after_first_mist
}
