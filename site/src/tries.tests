// Each island's own game, starting it again, and what's carried over from an old save.
import test_tabs { css, open_tab }
import ./helpers {
  OldSave, choose, copy_result, good_line, layers_of, move_unheard, open_old_save, play, poor_line,
  read_almanac, saved_game, shown, spell, store_old_save,
}

with test_tabs

test "an island's game goes on where it was left, and its words are free on another" {
  tab = open_tab("/")
  play(tab, "mocha egret")
  tab.click("Hint")
  advice = shown(tab, ".advice")
  choose(tab, "A random island")
  expect tab.count(css(".typed")) == 0 and tab.count(css(".advice")) == 0
  play(tab, "mocha")
  expect layers_of(tab).ends_with("MOCHA")
  choose(tab, "Today's island")
  expect layers_of(tab) == "OVOID MOCHA EGRET" and shown(tab, ".advice") == advice
}

test "a flood still shows when its island is chosen again, until the next try" {
  tab = open_tab("/")
  play(tab, poor_line)
  choose(tab, "Today's island")
  expect shown(tab, ".ending h2") == "5 weeks dry, with 0 hints"
  tab.click("Start again")
  expect layers_of(tab) == "BLEAK RASPS OVOID"
  play(tab, good_line)
  expect shown(tab, "hgroup p") == "Island of 2027-03-01, try 2"
  expect shown(tab, ".scores dd") == "10|10|10"
}

test "only a try that has a word can be started again" {
  tab = open_tab("/")
  for heading in ["Island of 2027-03-01", "Island of 2027-03-01, try 2"] {
    expect shown(tab, "hgroup p") == heading
    tab.click("Hint")
    tab.click("New island")
    expect not tab.is_visible("Start again")
    tab.click("Stay here")
    tab.click("Lay the reeds")
    tab.click("New island")
    expect tab.is_visible("Start again")
    tab.click("Start again")
  }

  expect shown(tab, "hgroup p") == "Island of 2027-03-01, try 3"
}

test "a second try earns no feather" {
  tab = open_tab("/")
  play(tab, poor_line)
  choose(tab, "Today's island")
  expect tab.count(css(".ending")) == 1
  choose(tab, "Start again")
  play(tab, good_line)
  expect shown(tab, "hgroup p") == "Island of 2027-03-01, try 2"
  expect shown(tab, ".scores dd") == "10|10|10"
  expect read_almanac(tab)
    == ["0|0", "Island of 2027-03-01 5 weeks dry, 0 hints, flooded 2 tries, 10 weeks at most"]
}

test "a try that's left afloat is given up, and its hint still counts" {
  tab = open_tab("/")
  play(tab, "mocha")
  tab.click("Hint")
  choose(tab, "Start again")
  play(tab, poor_line)
  expect copy_result(tab)[1]
    == "Island of 2027-03-01, try 2: 5 weeks dry, with 0 hints, after hints on an earlier try"
  expect shown(tab, ".scores dd") == "5|5|1"
  expect read_almanac(tab)
    == ["0|0", "Island of 2027-03-01 1 week dry, 1 hint, given up 2 tries, 5 weeks at most"]
}

test "each tab stays on its own island, and neither loses the other's words" {
  tab = open_tab("/")
  other = open_tab("/")
  choose(other, "A random island")
  play(tab, "mocha")
  play(other, "cabby")
  play(tab, "egret")
  expect layers_of(tab) == "OVOID MOCHA EGRET" and layers_of(other).ends_with("CABBY")
  choose(other, "Today's island")
  expect layers_of(other) == "OVOID MOCHA EGRET"
}

test "no move loses what another tab has just done on another island" {
  tab = open_tab("/")
  choose(tab, "A random island")
  play(tab, "cabby")
  spell(tab, "reeds")
  move_unheard(tab, other => {
    choose(other, "Today's island")
    play(other, "mocha")
    other.click("Hint")
  })

  move = each("Lay the reeds", "Hint", "Start again", "A random island")
  if move == "Lay the reeds" or move == "Hint" { tab.click(move) } else { choose(tab, move) }
  expect layers_of(tab).ends_with("CABBY REEDS") == (move == "Lay the reeds")
  expect tab.count(css(".advice")) == if move == "Hint" { 1 } else { 0 }
  expect shown(tab, "hgroup p").ends_with(", try 2") == (move == "Start again")
  choose(tab, "Today's island")
  expect layers_of(tab) == "RASPS OVOID MOCHA" and tab.count(css(".advice")) == 1
}

test "choosing an island doesn't lose the word that another tab has just laid on this one" {
  tab = open_tab("/")
  move_unheard(tab, other => play(other, "mocha"))
  choose(tab, each("A random island", "Today's island"))
  choose(tab, "Today's island")
  expect layers_of(tab) == "RASPS OVOID MOCHA"
}

// The lists have grown since this was saved, and its day now opens on other words.
test "an old save's game is its island's first try, and the next is on the island as it is now" {
  current = saved_game("Island of 2027-03-01", "ETHER TENSE ABOUT CABBY")
  tab = open_old_save(OldSave { current, best: 7, best_unaided: 3 })
  expect shown(tab, "hgroup p") == "Island of 2027-03-01" and layers_of(tab) == "TENSE ABOUT CABBY"
  choose(tab, "Start again")
  tab.reload()
  expect shown(tab, "hgroup p") == "Island of 2027-03-01, try 2"
  expect layers_of(tab) == "BLEAK RASPS OVOID" and shown(tab, ".scores dd") == "0|7|3"
}

test "a tab that's still running the old page can't wipe out the almanac" {
  tab = open_tab("/")
  play(tab, "mocha")
  store_old_save(tab, OldSave { current: saved_game("Sample", "ETHER TENSE ABOUT") })
  tab.reload()
  expect layers_of(tab) == "RASPS OVOID MOCHA"
}

test "islands keep their games until a reload, even if the browser can't save them" {
  tab = open_tab("/")
  tab.set_storage_full(true)
  play(tab, "mocha")
  choose(tab, "A random island")
  play(tab, "cabby")
  choose(tab, "Today's island")
  expect layers_of(tab) == "RASPS OVOID MOCHA"
}
