// Several tabs at once. They share each island's game, and none wipes out another's move.
import test_tabs { css, open_tab }
import ./helpers {
  ask_for_hint, choose, expect_hint, hint_line, layers_of, move_unheard, open_sample, play,
  read_almanac, sample_flood, shown, slots, spell,
}

with test_tabs

test "two tabs share one game, which outlasts a reload" {
  tab = open_sample()
  other = open_tab("/")
  spell(other, "cabby")
  play(tab, "cabby")
  other.press("enter")
  expect shown(other, ".message") == "CABBY has been used, and can't return."
  tab.reload()
  expect shown(tab, ".gauge text") == "8|5|5|8|5"
}

test "a word isn't laid over another tab's, but waits to be forecast again" {
  tab = open_sample()
  spell(tab, "reeds")
  move_unheard(tab, other => play(other, "cabby"))
  tab.press("enter")
  expect layers_of(tab) == "TENSE ABOUT CABBY" and tab.count(css(".typed")) == 5
  tab.press("enter")
  expect layers_of(tab) == "ABOUT CABBY REEDS"
}

test "a word doesn't wipe out another tab's hint" {
  tab = open_sample()
  move_unheard(tab, other => other.click("Hint"))
  play(tab, "cabby")
  expect shown(tab, ".scores dd") == "1|1|0"
}

test "a hint doesn't wipe out another tab's word" {
  tab = open_sample()
  move_unheard(tab, other => play(other, "cabby"))
  tab.click("Hint")
  expect layers_of(tab) == "TENSE ABOUT CABBY" and tab.count(css(".advice")) == 0
  tab.click("Hint")
  expect layers_of(tab) == "TENSE ABOUT CABBY" and tab.count(css(".advice")) == 1
}

test "an old ending doesn't wipe out the game that another tab has begun" {
  tab = open_sample()
  play(tab, sample_flood)
  move_unheard(tab, other => {
    other.click("Start again")
    play(other, "cabby")
  })

  tab.click("Start again")
  expect layers_of(tab).ends_with("CABBY") and shown(tab, "hgroup p") == "Sample, try 2"
}

test "no move in a tab that's behind changes the save" {
  set_time_limit(120s)
  tab = open_sample()
  (move, is_over) =
    each(("Lay the reeds", false), ("Hint", false), ("Start again", false), ("Start again", true))

  play(tab, if is_over { sample_flood } else { "fizzy" })
  if not is_over { spell(tab, "reeds") }
  if move == "Start again" and not is_over { tab.click("New island") }
  (restarts, line) = each((false, "cabby"), (true, ""), (true, "cabby"))
  move_unheard(tab, other => {
    if restarts or is_over { choose(other, "Start again") }
    play(other, line)
  })

  newest = tab.stored(:local, "almanac")
  tab.click(move)
  expect newest is not none and tab.stored(:local, "almanac") == newest
}

test "two tabs that ask at once count one hint, and share the later line" {
  tab = open_tab("/")
  watching = open_tab("/")
  spell(watching, "re")
  move_unheard(tab, other => ask_for_hint(other, "fl"))
  ask_for_hint(tab, "tuli")
  expect_hint(tab, "TULIP", 1)
  expect slots(watching) == "RE" and shown(watching, ".advice") == hint_line("TULIP", 1)
  tab.press("enter")
  expect read_almanac(tab) == ["0|0", "Island of 2027-03-01 1 week dry, 1 hint, afloat"]
}

test "Hint in a tab that's behind keeps its letters, and the other tab's line" {
  tab = open_tab("/")
  move_unheard(tab, other => {
    play(other, "mocha egret")
    ask_for_hint(other, "h")
  })

  ask_for_hint(tab, "fl")
  expect layers_of(tab) == "OVOID MOCHA EGRET"
  expect slots(tab) == "FL" and shown(tab, ".advice") == hint_line("HEAVE", 2)
}

test "another tab's hint counts, even before this tab has heard of it" {
  tab = open_tab("/")
  other_restarts = each(true, false)
  move_unheard(tab, other => {
    other.click("Hint")
    if other_restarts {
      other.press("enter")
      choose(other, "Start again")
    }
  })

  if not other_restarts { choose(tab, "Today's island") }
  play(tab, "cabby")
  expect shown(tab, ".scores dd") == "1|1|0"
}

test "each tab stays on its own island, and neither loses the other's words" {
  tab = open_tab("/")
  other = open_tab("/")
  choose(other, "A random island")
  play(tab, "mocha")
  play(other, "cabby")
  play(tab, "egret")
  expect layers_of(tab) == "OVOID MOCHA EGRET" and layers_of(other).ends_with("CABBY")
  choose(other, "Today's island")
  expect layers_of(other) == "OVOID MOCHA EGRET"
}

test "no move loses what another tab has just done on another island" {
  tab = open_tab("/")
  choose(tab, "A random island")
  play(tab, "cabby")
  spell(tab, "reeds")
  move_unheard(tab, other => {
    choose(other, "Today's island")
    play(other, "mocha")
    other.click("Hint")
  })

  move = each("Lay the reeds", "Hint", "Start again", "A random island")
  if move == "Lay the reeds" or move == "Hint" { tab.click(move) } else { choose(tab, move) }
  expect layers_of(tab).ends_with("CABBY REEDS") == (move == "Lay the reeds")
  expect tab.count(css(".advice")) == if move == "Hint" { 1 } else { 0 }
  expect shown(tab, "hgroup p").ends_with(", try 2") == (move == "Start again")
  choose(tab, "Today's island")
  expect layers_of(tab) == "RASPS OVOID MOCHA" and tab.count(css(".advice")) == 1
}

test "choosing an island doesn't lose the word that another tab has just laid on this one" {
  tab = open_tab("/")
  move_unheard(tab, other => play(other, "mocha"))
  choose(tab, each("A random island", "Today's island"))
  choose(tab, "Today's island")
  expect layers_of(tab) == "RASPS OVOID MOCHA"
}
