// Saves that earlier versions of the page wrote. An "old save" is one from before the almanac.
import test_tabs { open_tab, wait }
import ./helpers {
  AlmanacSave, OldSave, SavedTries, choose, expect_hint, go_to, good_line, hint_line, layers_of,
  open_almanac_save, open_old_save, play, play_to_flood, read_almanac, saved_game, shown, spell,
  store_old_save,
}

with test_tabs

test "an old save opens on its game, however old, and the next day is a new one" {
  current = saved_game("Drifting island 42", "HEXES BLIND EASEL MOCHA")
  tab = open_old_save(OldSave { current })
  expect layers_of(tab) == "BLIND EASEL MOCHA"
  tab.reload()
  expect layers_of(tab) == "BLIND EASEL MOCHA"
  wait(24h)
  tab.reload()
  expect shown(tab, "hgroup p") == "Island of 2027-03-02"
}

// The lists have grown since this was saved, and its day now opens on other words.
test "an old save's game is its island's first try, and the next is on the island as it is now" {
  current = saved_game("Island of 2027-03-01", "ETHER TENSE ABOUT CABBY")
  tab = open_old_save(OldSave { current, best: 7, best_unaided: 3 })
  expect shown(tab, "hgroup p") == "Island of 2027-03-01" and layers_of(tab) == "TENSE ABOUT CABBY"
  choose(tab, "Start again")
  tab.reload()
  expect shown(tab, "hgroup p") == "Island of 2027-03-01, try 2"
  expect layers_of(tab) == "BLEAK RASPS OVOID" and shown(tab, ".scores dd") == "0|7|3"
}

test "an old save keeps its scores and hints, and can still earn its feather" {
  tab = open_old_save(OldSave {
    current: saved_game("Island of 2027-03-01", "BLEAK RASPS OVOID MOCHA", hinted_weeks: [1]),
    best: 7,
    best_unaided: 3,
    hinted_earlier: ["Drifting island 42"],
  })

  expect layers_of(tab) == "RASPS OVOID MOCHA" and shown(tab, ".scores dd") == "1|7|3"
  go_to(tab, "42")
  play(tab, "fizzy jazzy dizzy fuzzy")
  expect shown(tab, ".scores dd") == "4|7|3"
  choose(tab, "Today's island")
  play(tab, good_line.cut(' ').1 else "")
  expect shown(tab, ".scores dd") == "10|10|3"
  expect read_almanac(tab) == [
    "1|1",
    "Island of 2027-03-01 10 weeks dry, 1 hint, afloat *",
    "Drifting island 42 4 weeks dry, 0 hints, afloat",
  ]
}

test "an old save that already has ten weeks gets no feather, then or later" {
  current = saved_game("Island of 2027-03-01", "BLEAK RASPS OVOID {good_line}")
  tab = open_old_save(OldSave { current })
  expect shown(tab, ".feather-note") == ""
  play(tab, "fizzy")
  expect shown(tab, ".scores dd") == "11|11|11" and shown(tab, ".feather-note") == ""
}

// A save from before islands were remembered has no `hinted_earlier`.
test "a hint in an older save counts against its island" {
  current = saved_game("Island of 2027-03-01", "ETHER TENSE ABOUT CABBY", hinted_weeks: [1])
  tab = open_old_save(OldSave { current, best: 0, best_unaided: 0 })
  choose(tab, "Start again")
  expect play_to_flood(tab).ends_with(" dry, with 0 hints, after hints on an earlier try")
  expect shown(tab, ".scores dd").ends_with("|0")
}

// When this was saved, PIZZA made no word of the first column.
test "a game that was saved before the lists grew is rescored, and keeps its best scores" {
  current = saved_game("Old", "ABOUT ELECT EAGLE PIZZA")
  tab = open_old_save(OldSave { current, best: 7, best_unaided: 3 })
  expect shown(tab, ".harvest").starts_with("PEE") and shown(tab, ".scores dd") == "1|7|3"
}

test "a save from before Hint could finish a word shows the line that it did" {
  game = saved_game("Island of 2027-03-01", "BLEAK RASPS OVOID MOCHA EGRET", hinted_weeks: [3])
  tab = open_almanac_save(AlmanacSave {
    islands: Map.of_pairs([(game.title, SavedTries { latest: game })]),
  })

  spell(tab, "h")
  expect shown(tab, ".advice") == hint_line("GEODE", 2)
  tab.click("Hint")
  expect_hint(tab, "HEAVE", 2)
}

test "a tab that's still running the old page can't wipe out the almanac" {
  tab = open_tab("/")
  play(tab, "mocha")
  store_old_save(tab, OldSave { current: saved_game("Sample", "ETHER TENSE ABOUT") })
  tab.reload()
  expect layers_of(tab) == "RASPS OVOID MOCHA"
}
