// What the line above the keys says.
import test_tabs { BrowserTab, css, open_tab }
import ./helpers { choose, good_line, play, shown, spell }

with test_tabs

fn expect_line(tab: BrowserTab, line: Str, green: Str) {
  expect shown(tab, ".message") == line and shown(tab, ".lifts") == green
}

test "the line points to green keys only when there are some" {
  tab = open_tab("/")
  spell(tab, "fl")
  expect_line(tab, "No unused word that starts with FL lifts column 3.", "")
  expect tab.count(css(".trouble")) == 0
  tab.click("Clear")
  spell(tab, "ex")
  expect_line(tab, "Green keys make a word in column 3.", "C")
  tab.click("Clear")
  spell(tab, "qx")
  expect_line(tab, "No unused word starts with QX.", "")
  expect tab.count(css(".trouble")) == 1
}

test "the line follows the green keys from one column to the next" {
  tab = open_tab("/")
  play(tab, "mocha")
  spell(tab, "e")
  expect_line(tab, "No unused word that starts with E lifts column 2.", "")
  spell(tab, "gre")
  expect_line(tab, "Green keys make a word in column 5.", "T")
}

test "the feather's cheer gives way when another tab starts again or lays a word" {
  (tab, other) = (open_tab("/"), open_tab("/"))
  play(tab, good_line)
  expect shown(tab, ".message")
    == "Ten weeks dry! You've earned a feather. How much further can you go?"
  if each(true, false) {
    choose(other, "Start again")
    expect shown(tab, "hgroup p").ends_with(", try 2") and shown(tab, ".scores dd") == "0|10|10"
  } else {
    play(other, "erase")
    expect shown(tab, ".scores dd") == "11|11|11"
      and shown(tab, ".feather-note") == "Feather earned"
  }

  expect shown(tab, ".message")
    == "Lay a five-letter word. Columns that read downward as words keep the huts dry."
}
