// What the line above the keys says.
import test_tabs { BrowserTab, css, open_tab }
import ./helpers { choose, good_line, play, shown, spell }

with test_tabs

const usual = "Lay a five-letter word. Columns that read downward as words keep the huts dry."
const too_short = "A layer needs five letters."
const cheer = "Ten weeks dry! You've earned a feather. How much further can you go?"

fn expect_line(tab: BrowserTab, line: Str, green: Str) {
  expect shown(tab, ".message") == line and shown(tab, ".lifts") == green
}

test "the line points to green keys only when there are some" {
  tab = open_tab("/")
  spell(tab, "fl")
  expect_line(tab, "No unused word that starts with FL lifts column 3.", "")
  expect tab.count(css(".trouble")) == 0
  tab.click("Clear")
  spell(tab, "ex")
  expect_line(tab, "Green keys make a word in column 3.", "C")
  tab.click("Clear")
  spell(tab, "qx")
  expect_line(tab, "No unused word starts with QX.", "")
  expect tab.count(css(".trouble")) == 1
}

test "the line follows the green keys from one column to the next" {
  tab = open_tab("/")
  play(tab, "mocha")
  spell(tab, "e")
  expect_line(tab, "No unused word that starts with E lifts column 2.", "")
  spell(tab, "gre")
  expect_line(tab, "Green keys make a word in column 5.", "T")
}

test "a word is called too short only until the next letter, Backspace or Escape" {
  tab = open_tab("/")
  play(tab, "exc")
  expect shown(tab, ".message") == too_short
  for (key, line) in [
    ("backspace", "Green keys make a word in column 3."),
    ("enter", too_short),
    ("c", "No unused word that starts with EXC lifts column 4."),
    ("enter", too_short),
    ("escape", usual),
  ] {
    tab.press(key)
    expect shown(tab, ".message") == line
  }
}

test "the feather's cheer comes back when a letter is erased, and Escape ends it" {
  tab = open_tab("/")
  play(tab, good_line)
  spell(tab, "f")
  expect tab.count(css(".cheer")) == 0 and tab.count(css(".falling-feather")) == 1
  tab.press("backspace")
  expect shown(tab, ".cheer") == cheer and tab.count(css(".falling-feather")) == 1
  tab.press("escape")
  expect shown(tab, ".message") == usual and tab.count(css(".cheer, .falling-feather")) == 0
  expect shown(tab, ".feather-note") == "Feather earned"
}

test "a hint or choosing an island ends the cheer too, but a word that's too short doesn't" {
  tab = open_tab("/")
  play(tab, good_line)
  tab.press("enter")
  expect shown(tab, ".message") == too_short and tab.count(css(".falling-feather")) == 1
  if each(true, false) { tab.click("Hint") } else { choose(tab, "Today's island") }
  expect shown(tab, ".message") != too_short and tab.count(css(".falling-feather")) == 0
}

test "the feather's cheer gives way when another tab starts again or lays a word" {
  (tab, other) = (open_tab("/"), open_tab("/"))
  play(tab, good_line)
  expect shown(tab, ".message") == cheer
  if each(true, false) {
    choose(other, "Start again")
    expect shown(tab, "hgroup p").ends_with(", try 2") and shown(tab, ".scores dd") == "0|10|10"
  } else {
    play(other, "erase")
    expect shown(tab, ".scores dd") == "11|11|11"
      and shown(tab, ".feather-note") == "Feather earned"
  }

  expect shown(tab, ".message") == usual
}
