// Play goes on when the browser can't save. Where its warning lies is in layout.tests.
import test_tabs { open_tab }
import ./helpers { ask_for_hint, choose, expect_hint, layers_of, open_sample, play, shown }

with test_tabs

test "the game goes on when the browser can't save it" {
  tab = open_sample()
  tab.set_storage_full(true)
  play(tab, "cabby reeds")
  expect shown(tab, ".scores dd") == "2|2|2"
  tab.click("New island")
  tab.click("Today's island")
  expect shown(tab, ".scores dd") == "0|2|2"
}

test "islands keep their games until a reload, even if the browser can't save them" {
  tab = open_tab("/")
  tab.set_storage_full(true)
  play(tab, "mocha")
  choose(tab, "A random island")
  play(tab, "cabby")
  choose(tab, "Today's island")
  expect layers_of(tab) == "RASPS OVOID MOCHA"
}

test "a word is finished when the browser can't save" {
  tab = open_tab("/")
  tab.set_storage_full(true)
  ask_for_hint(tab, "fl")
  expect_hint(tab, "FLORA", 1)
}
