// Laying a word. Every other subject has a file of its own, which README.md lists.
import test_tabs { css, open_tab }
import ./helpers { go_to, layers_of, open_on, open_sample, play, shown, spell }
import ./rules/words { listed }

with test_tabs

test "README.md's example goes as it says" {
  tab = open_tab("/")
  go_to(tab, "42")
  expect layers_of(tab) == "HEXES BLIND EASEL"
  spell(tab, "hippo")
  expect shown(tab, ".message") == "HIPPO makes PSI, PEN, OLD. Everyone stays dry."
  tab.press("enter")
  expect layers_of(tab) == "BLIND EASEL HIPPO" and shown(tab, ".gauge text") == "5|5|8|8|8"
  expect shown(tab, ".scores dd") == "1|1|1"
}

test "a word is forecast, and then laid as forecast" {
  tab = open_sample()
  expect tab.texts(css(".outlook"))[0] == "12 words"
  expect shown(tab, ".pattern") == "_AT|_BE|_ON|_US|_TE"
  spell(tab, "cabbyx")
  expect shown(tab, ".outlook") == "CAT → 8|ABE → 5|BON → 5|BUS → 8|YTE → 5"
  expect shown(tab, ".message") == "CABBY makes CAT, BUS. Everyone stays dry."
  expect shown(tab, ".heading") == "→"
  tab.press("enter")
  expect tab.texts(css(".layer text")).join("") == "CATABEBONBUSYTE"
  expect tab.texts(css(".lifted .layer text")).join("") == "CATBUS"
  expect shown(tab, ".gauge text") == "8|5|5|8|5" and tab.count(css(".pip.filled")) == 31
  expect shown(tab, ".scores dd") == "1|1|1"
}

test "short, unknown and used words are refused" {
  tab = open_sample()
  play(tab, "cab")
  expect shown(tab, ".message") == "A layer needs five letters."
  play(tab, "zz")
  expect shown(tab, ".message") == "CABZZ isn't in the word list."
  tab.press("escape")
  play(tab, "cabby ether")
  expect shown(tab, ".message") == "ETHER has been used, and can't return."
  expect shown(tab, ".scores dd") == "1|1|1"
}

test "the first and last words of the list can be laid, and are still there after a reload" {
  tab = open_sample()
  line = "{listed[0]} {listed[listed.size - 1]}"
  play(tab, line)
  tab.reload()
  expect layers_of(tab) == "ABOUT {line}"
}

test "POPUP makes PEE, and HONED is accepted" {
  tab = open_on("ABOUT ELECT EAGLE")
  expect tab.texts(css(".pattern"))[0] == "_EE" and tab.texts(css(".outlook"))[0] == "9 words"
  play(tab, "popup")
  expect shown(tab, ".harvest") == "PEE, PET" and shown(tab, ".gauge text") == "8|5|5|5|8"
  play(tab, "honed")
  expect shown(tab, ".gauge text") == "7|4|4|4|7"
}

test "random use never breaks the page" {
  set_time_limit(120s)
  open_tab("/").run_random_steps(60)
}
