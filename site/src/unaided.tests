// What a hint does to "Best unaided" and to the ending, in later games on the same island.
import test_tabs { BrowserTab, open_tab, wait }
import ./helpers {
  OldSave, choose, copy_result, move_unheard, open_old_save, open_sample, play, sample_flood,
  saved_game, shown, slots,
}

with test_tabs

// Returns the ending's heading, which the copied result has to end its second line with.
fn play_to_flood(tab: BrowserTab) -> Text {
  play(tab, "{sample_flood} jiffy puffy huffy")
  outcome = shown(tab, ".ending h2")
  expect copy_result(tab)[1] == "{shown(tab, "hgroup p")}: {outcome}"
  outcome
}

test "the unaided run stays ended, however long ago the hint was" {
  tab = open_sample()
  play(tab, "cabby")
  tab.click("Hint")
  tab.click("Clear")
  play(tab, "reeds fizzy")
  tab.reload()
  play(tab, "dizzy fuzzy")
  expect shown(tab, ".scores dd") == "5|5|1"
}

test "a hinted word isn't unaided when it's typed on a later try" {
  tab = open_tab("/")
  tab.click("Hint")
  word = slots(tab).lower_ascii()
  tab.press("enter")
  choose(tab, "A random island")
  tab.reload()
  choose(tab, "Today's island")
  choose(tab, "Start again")
  play(tab, word)
  expect shown(tab, ".scores dd") == "1|1|0"
}

test "weeks before an island's first hint still count, and so do those on the next day's" {
  tab = open_tab("/")
  play(tab, "cabby reeds")
  tab.click("Hint")
  choose(tab, "Start again")
  play(tab, "cabby reeds fizzy")
  expect shown(tab, ".scores dd") == "3|3|2"
  wait(24h)
  choose(tab, "Today's island")
  play(tab, "cabby reeds fizzy")
  expect shown(tab, ".scores dd") == "3|3|3"
}

test "an island that has had no hint is still unaided when it's started again" {
  tab = open_tab("/")
  play(tab, "cabby")
  choose(tab, "Start again")
  play(tab, "cabby reeds")
  expect shown(tab, ".scores dd") == "2|2|2"
  expect play_to_flood(tab).ends_with(" dry, with 0 hints")
}

test "a drifting island's hint is remembered too, and doesn't count against today's" {
  tab = open_tab("/")
  choose(tab, "A random island")
  title = shown(tab, "hgroup p")
  play(tab, "cabby")
  tab.click("Hint")
  choose(tab, "Start again")
  choose(tab, "Today's island")
  expect play_to_flood(tab).ends_with(" dry, with 0 hints")
  expect (tab.stored(:local, "almanac") else "").contains("\"hinted_earlier\":[\"{title}\"]")
}

test "another tab's hint counts, even before this tab has heard of it" {
  tab = open_tab("/")
  other_restarts = each(true, false)
  move_unheard(tab, other => {
    other.click("Hint")
    if other_restarts {
      other.press("enter")
      choose(other, "Start again")
    }
  })

  if not other_restarts { choose(tab, "Today's island") }
  play(tab, "cabby")
  expect shown(tab, ".scores dd") == "1|1|0"
}

test "a hint with no word to name ends an unaided run" {
  tab = open_sample()
  play(tab, "fizzy jazzy")
  tab.click("Hint")
  expect shown(tab, ".advice") == "No unused word can lift any column this week."
  play(tab, "dizzy")
  expect shown(tab, ".scores dd") == "3|3|2"
}

// A save from before islands were remembered has no `hinted_earlier`.
test "a hint in an older save counts against its island" {
  current = saved_game("Island of 2027-03-01", "ETHER TENSE ABOUT CABBY", hinted_weeks: [1])
  tab = open_old_save(OldSave { current, best: 0, best_unaided: 0 })
  choose(tab, "Start again")
  expect play_to_flood(tab).ends_with(" dry, with 0 hints, after hints on an earlier try")
  expect shown(tab, ".scores dd").ends_with("|0")
}

test "a hint counts against its island even when its game is set aside" {
  current = saved_game("Island of 2027-03-01", "ETHER TENSE ZZZZZ", hinted_weeks: [1])
  tab = open_old_save(OldSave { current, best: 0, best_unaided: 0 })
  first_move = each("a word", "a hint", "another island")
  if first_move == "a hint" {
    tab.click("Hint")
    tab.click("Clear")
  } else if first_move == "another island" {
    choose(tab, "A random island")
    choose(tab, "Today's island")
  }

  hints = if first_move == "a hint" { "1 hint" } else { "0 hints" }
  expect play_to_flood(tab).ends_with(" dry, with {hints}, after hints on an earlier try")
  expect shown(tab, ".scores dd").ends_with("|0")
}
