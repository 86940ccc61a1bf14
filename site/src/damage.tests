// What's left of the almanac when one of its games has been edited by hand.
import test_tabs { css, open_tab }
import ./helpers {
  choose, edit_save, go_to, good_line, layers_of, play, poor_line, read_almanac, shown,
}

with test_tabs

test "a game that isn't legal is set aside alone, and its hint still counts" {
  set_time_limit(120s)
  tab = open_tab("/")
  go_to(tab, "42")
  play(tab, "fizzy")
  choose(tab, "Today's island")
  play(tab, "mocha egret")
  tab.click("Hint")
  edit_save(tab, `"EGRET"`, each(`"ZZZZZ"`, `"MOCHA"`, `"EGG"`, `"egret"`))
  expect layers_of(tab) == "BLEAK RASPS OVOID" and shown(tab, ".scores dd") == "0|2|2"
  drifting = "Drifting island 42 1 week dry, 0 hints, afloat"
  expect read_almanac(tab) == ["0|0", drifting]
  play(tab, poor_line)
  tab.reload()
  expect shown(tab, ".ending h2") == "5 weeks dry, with 0 hints, after hints on an earlier try"
  expect read_almanac(tab)
    == ["0|0", "Island of 2027-03-01 5 weeks dry, 0 hints, flooded", drifting]
}

test "a later try that's set aside doesn't reopen the first, or cost its feather" {
  set_time_limit(120s)
  tab = open_tab("/")
  play(tab, good_line)
  choose(tab, "Start again")
  play(tab, "fizzy")
  edit_save(tab, `"FIZZY"`, each(`"ZZZZZ"`, "7"))
  expect shown(tab, "hgroup p") == "Island of 2027-03-01, try 2"
  play(tab, "jazzy")
  expect layers_of(tab) == "RASPS OVOID JAZZY"
  expect read_almanac(tab)
    == ["1|1", "Island of 2027-03-01 10 weeks dry, 0 hints, given up 2 tries, 10 weeks at most *"]
}

test "a first try that's set aside takes its feather with it" {
  set_time_limit(120s)
  tab = open_tab("/")
  play(tab, good_line)
  has_second = each(true, false)
  if has_second { choose(tab, "Start again") }
  edit_save(tab, `"TAMER"`, `"ZZZZZ"`)
  play(tab, "mocha")
  expect tab.count(css(".feather-note.earned")) == 0
  row = if has_second { "set aside 2 tries, 1 week at most" } else { "1 week dry, 0 hints, afloat" }
  expect read_almanac(tab) == ["0|0", "Island of 2027-03-01 {row}"]
}
