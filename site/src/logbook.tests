// The logbook, the ending and the copied result.
import test_tabs { css, open_tab }
import ./helpers { first_words, open_sample, play, sample_flood, shown, spell }

with test_tabs

test "the logbook says that it's empty until a word is laid" {
  tab = open_tab("/")
  expect shown(tab, ".logbook p") == "None yet. Each word can be used only once."
  play(tab, "fizzy jazzy dizzy")
  expect not tab.has_text(css(".logbook"), "None yet")
}

test "the logbook lists the newest week first" {
  tab = open_sample()
  play(tab, "cabby fizzy")
  expect shown(tab, ".when") == "Week 2|Week 1"
  expect shown(tab, ".harvest") == "no words|CAT, BUS" and shown(tab, ".made") == "C|B"
}

test "a flood is warned of, ends the game, and leaves a result to share" {
  tab = open_sample()
  play(tab, first_words(sample_flood, 5))
  spell(tab, "pizza")
  expect shown(tab, ".message") == "PIZZA makes no words. A hut would flood!"
  tab.click("Lay the reeds")
  play(tab, "reeds")
  expect shown(tab, ".ending h2") == "5 weeks dry, with 0 hints"
  expect tab.count(css(".logbook li")) == 6
  tab.click("Copy result")
  expect tab.is_visible("Copied.")
  tab.click("Build another island")
  expect shown(tab, ".scores dd") == "0|5|5"
}
