// Which word Hint names, what its line says, and how hints are counted. What they do to
// "Best unaided" is in unaided.tests.
import test_tabs { css, open_tab }
import ./helpers {
  ask_for_hint, choose, copy_result, expect_hint, first_words, go_to, good_line, hint_line, open_on,
  open_sample, play, read_almanac, sample_flood, shown, slots, spell,
}

with test_tabs

const one_week_one_hint: List<Text> = ["0|0", "Island of 2027-03-01 1 week dry, 1 hint, afloat"]

test "a hint lifts the most endangered column, and ends the unaided run" {
  tab = open_sample()
  tab.click("Hint")
  expect shown(tab, ".advice").ends_with("lifts column 1, the most endangered.")
  tab.press("enter")
  expect tab.texts(css(".gauge text"))[0] == "8" and tab.count(css(".advice")) == 0
  expect shown(tab, ".scores dd") == "1|1|0"
}

test "a hint says when the worst column can't be lifted, or none can" {
  tab = open_sample()
  play(tab, "fizzy jazzy")
  tab.click("Hint")
  expect shown(tab, ".advice") == "No unused word can lift any column this week."

  // After CLEAN, column 2 is the most endangered, and no word ends in LB.
  other = open_sample()
  play(other, "clean")
  other.click("Hint")
  expect shown(other, ".advice").starts_with("No unused word lifts column 2, but ")
}

test "a hint saves a hut before it lifts a sunken column that no hut can reach" {
  tab = open_sample()
  play(tab, "omits bezel gripe suite doffs stoat unbox tarry crone sedge shady aspic")

  // The huts are on the last three columns, and no word lifts both the first and the fifth.
  expect shown(tab, ".gauge text") == "0|8|8|3|1"
  tab.click("Hint")
  expect shown(tab, ".message").ends_with("Everyone stays dry.")
  expect shown(tab, ".advice").ends_with("lifts column 5, the most endangered.")
  expect tab.attribute(css(".worst"), "transform") == "translate(176 428)"
}

test "a hint is found even when the only answers are at the end of the list" {
  tab = open_on("ABOUT UNDER OCEAN")

  // Only YOU ends in OU.
  tab.click("Hint")
  advice = shown(tab, ".advice")
  expect advice.starts_with("Hint: Y") and advice.ends_with("lifts column 1, the most endangered.")
}

test "Hint finishes a word without laying it, and ends the unaided run" {
  tab = open_tab("/")
  island = tab.attribute(css(".scene"), "aria-label")
  ask_for_hint(tab, "fl")
  expect_hint(tab, "FLORA", 1)
  expect shown(tab, ".scores dd") == "0|0|0"
  expect tab.attribute(css(".scene"), "aria-label") == island
  tab.press("enter")
  expect shown(tab, ".scores dd") == "1|1|0" and tab.count(css(".advice")) == 0
}

test "five letters get the usual word, and three presses count as one hint" {
  tab = open_tab("/")
  ask_for_hint(tab, "tuli")
  expect_hint(tab, "TULIP", 1)
  tab.click("Hint")
  expect_hint(tab, "NACHO", 1)
  tab.click("Clear")
  ask_for_hint(tab, "fj")
  expect_hint(tab, "FJORD", 1)
  tab.click("Lay the reeds")
  expect read_almanac(tab) == one_week_one_hint
}

test "letters that begin no word get the usual one" {
  tab = open_tab("/")
  ask_for_hint(tab, "qx")
  expect_hint(tab, "NACHO", 1)
}

test "the line stays until Hint is pressed again" {
  set_time_limit(120s)
  tab = open_tab("/")
  play(tab, "mocha egret")
  ask_for_hint(tab, "h")
  expect_hint(tab, "HEAVE", 2)
  line = hint_line("HEAVE", 2)
  for _ in 0..2 { tab.press("backspace") }
  expect slots(tab) == "HEA" and shown(tab, ".advice") == line
  tab.click("Clear")
  expect shown(tab, ".advice") == line
  spell(tab, "eg")
  expect shown(tab, ".advice") == line
  tab.reload()
  expect shown(tab, ".advice") == line
  go_to(tab, "42")
  expect tab.count(css(".advice")) == 0
  ask_for_hint(tab, "s")
  choose(tab, "Today's island")
  expect slots(tab) == "" and shown(tab, ".advice") == line
  tab.click("Hint")
  expect_hint(tab, "GEODE", 2)
  tab.reload()
  expect shown(tab, ".advice") == hint_line("GEODE", 2)
}

test "a used word isn't offered" {
  tab = open_tab("/")
  play(tab, first_words(good_line, 8))
  ask_for_hint(tab, "eg")
  expect_hint(tab, "EGGED", 2)
}

test "a word is finished for another column, but not if it would lift none" {
  tab = open_tab("/")
  play(tab, "flood")
  for (letters, word) in [("of", "OFTEN"), ("floo", "GECKO")] {
    ask_for_hint(tab, letters)
    expect slots(tab) == word
    expect shown(tab, ".advice") == "No unused word lifts column 2, but {word} lifts column 3."
    tab.click("Clear")
  }
}

test "with no word to name, the letters stay and the hint counts" {
  set_time_limit(120s)
  tab = open_tab("/")
  play(tab, "fizzy")
  letters = each("OC", "OCEAN")
  ask_for_hint(tab, letters.lower_ascii())
  expect shown(tab, ".advice") == "No unused word can lift any column this week."
  expect slots(tab) == letters
  expect read_almanac(tab) == one_week_one_hint
}

test "the most endangered column and the huts come before the player's letters" {
  tab = open_tab("/")
  ask_for_hint(tab, "exc")
  expect_hint(tab, "NACHO", 1)
  tab.click("Clear")

  // ABACK would lift column 1, but leave a hut under water on column 3.
  play(tab, "wiper drool wrote haste spins")
  tab.click("Hint")
  usual = slots(tab)
  tab.click("Clear")
  ask_for_hint(tab, "abac")
  expect_hint(tab, usual, 1)
  expect shown(tab, ".message").ends_with("Everyone stays dry.")
}

test "a hint that's asked for twice counts once in the copied result" {
  tab = open_sample()
  tab.click("Hint")
  tab.click("Hint")
  tab.click("Clear")
  play(tab, sample_flood)
  lines = copy_result(tab)
  expect lines.size == 8 and lines[1] == "Sample: 5 weeks dry, with 1 hint"
  expect lines[2] == "🟩🟫🟫🟫🟫" and lines[7] == "🟫🟦🟦🟦🟦"
}

test "How to play says that Hint can finish a word" {
  tab = open_tab("/")
  tab.click("How to play")
  expect tab.has_text(css("dialog"), "Hint can finish a word that you've begun")
}
