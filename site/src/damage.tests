// What's left of a save that has been damaged, as by an edit by hand.
import test_tabs { BrowserTab, css, open_tab }
import ./helpers {
  OldSave, ask_for_hint, choose, edit_save, go_to, good_line, hint_line, layers_of, notices,
  open_old_save, play, play_to_flood, poor_line, read_almanac, saved_game, shown, store_old_save,
}

with test_tabs

test "a game that isn't legal is set aside alone, and its hint still counts" {
  set_time_limit(120s)
  tab = open_tab("/")
  go_to(tab, "42")
  play(tab, "fizzy")
  choose(tab, "Today's island")
  play(tab, "mocha egret")
  tab.click("Hint")
  edit_save(tab, `"EGRET"`, each(`"ZZZZZ"`, `"MOCHA"`, `"EGG"`, `"egret"`))
  expect layers_of(tab) == "BLEAK RASPS OVOID" and shown(tab, ".scores dd") == "0|2|2"
  drifting = "Drifting island 42 1 week dry, 0 hints, afloat"
  expect read_almanac(tab) == ["0|0", drifting]
  play(tab, poor_line)
  tab.reload()
  expect shown(tab, ".ending h2") == "5 weeks dry, with 0 hints, after hints on an earlier try"
  expect read_almanac(tab)
    == ["0|0", "Island of 2027-03-01 5 weeks dry, 0 hints, flooded", drifting]
}

test "a later try that's set aside doesn't reopen the first, or cost its feather" {
  set_time_limit(120s)
  tab = open_tab("/")
  play(tab, good_line)
  choose(tab, "Start again")
  play(tab, "fizzy")
  edit_save(tab, `"FIZZY"`, each(`"ZZZZZ"`, "7"))
  expect shown(tab, "hgroup p") == "Island of 2027-03-01, try 2"
  play(tab, "jazzy")
  expect layers_of(tab) == "RASPS OVOID JAZZY"
  expect read_almanac(tab)
    == ["1|1", "Island of 2027-03-01 10 weeks dry, 0 hints, given up 2 tries, 10 weeks at most *"]
}

test "a first try that's set aside takes its feather with it" {
  set_time_limit(120s)
  tab = open_tab("/")
  play(tab, good_line)
  has_second = each(true, false)
  if has_second { choose(tab, "Start again") }
  edit_save(tab, `"TAMER"`, `"ZZZZZ"`)
  play(tab, "mocha")
  expect tab.count(css(".feather-note.earned")) == 0
  row = if has_second { "set aside 2 tries, 1 week at most" } else { "1 week dry, 0 hints, afloat" }
  expect read_almanac(tab) == ["0|0", "Island of 2027-03-01 {row}"]
}

test "a hint's line outlasts damage to another island's game" {
  tab = open_tab("/")
  choose(tab, "A random island")
  play(tab, "cabby")
  choose(tab, "Today's island")
  ask_for_hint(tab, "fl")
  edit_save(tab, `"CABBY"`, `"CAB"`)
  expect shown(tab, ".advice") == hint_line("FLORA", 1)
}

test "an old save's damaged game gives way to today's island" {
  tab = open_old_save(OldSave { current: saved_game("Bad", "ETHER"), best: 4 })
  expect shown(tab, "hgroup p").starts_with("Island of") and shown(tab, ".scores dd") == "0|4|0"
}

test "an old save's hint counts against its island even when its game is set aside" {
  current = saved_game("Island of 2027-03-01", "ETHER TENSE ZZZZZ", hinted_weeks: [1])
  tab = open_old_save(OldSave { current, best: 0, best_unaided: 0 })
  first_move = each("a word", "a hint", "another island")
  if first_move == "a hint" {
    tab.click("Hint")
    tab.click("Clear")
  } else if first_move == "another island" {
    choose(tab, "A random island")
    choose(tab, "Today's island")
  }

  hints = if first_move == "a hint" { "1 hint" } else { "0 hints" }
  expect play_to_flood(tab).ends_with(" dry, with {hints}, after hints on an earlier try")
  expect shown(tab, ".scores dd").ends_with("|0")
}

// Lays a word, and then cuts the end off the save, so that none of it can be read.
fn open_with_save_cut_short() -> BrowserTab {
  tab = open_tab("/")
  play(tab, "mocha")
  save = tab.stored(:local, "almanac") else panic("nothing is saved")
  tab.store(:local, "almanac", save[..save.size - 9])
  tab
}

test "a save that can't be read looks like a first visit" {
  tab = open_with_save_cut_short()
  tab.reload()
  expect shown(tab, "hgroup p") == "Island of 2027-03-01" and layers_of(tab) == "BLEAK RASPS OVOID"
  expect shown(tab, ".scores dd") == "0|0|0" and tab.count(css(notices)) == 0
}

test "a save that can't be read gives way to an old save" {
  tab = open_with_save_cut_short()
  current = saved_game("Drifting island 42", "HEXES BLIND EASEL MOCHA")
  store_old_save(tab, OldSave { current, best: 7, best_unaided: 3 })
  tab.reload()
  expect shown(tab, "hgroup p") == "Drifting island 42" and layers_of(tab) == "BLIND EASEL MOCHA"
  expect shown(tab, ".scores dd") == "1|7|3"
  expect read_almanac(tab) == ["0|0", "Drifting island 42 1 week dry, 0 hints, afloat"]
}
