// When a feather is earned, and what the page says of it.
import test_tabs { BrowserTab, css, open_blank_tab, open_tab, wait }
import ./helpers {
  choose, first_words, go_to, good_line, play, poor_line, read_almanac, shown, spell,
}

with test_tabs

fn note(tab: BrowserTab) -> Text { shown(tab, ".feather-note") }

fn is_celebrating(tab: BrowserTab) -> Bool {
  is_falling = tab.count(css(".falling-feather")) == 1
  expect shown(tab, ".message").contains("You've earned a feather") == is_falling
  is_falling
}

test "the feather is counted down to, comes with the tenth word, and play goes on" {
  tab = open_tab("/")
  expect note(tab) == "Feather in 10 more weeks"
  play(tab, first_words(good_line, 9))
  expect note(tab) == "Feather in 1 more week" and not is_celebrating(tab)
  play(tab, "tamer")
  expect note(tab) == "Feather earned" and is_celebrating(tab)
  spell(tab, "f")
  expect shown(tab, ".message") == "Green keys make a word in column 2."
  play(tab, "izzy")
  expect shown(tab, ".scores dd") == "11|11|11" and not is_celebrating(tab)
  tab.reload()
  expect note(tab) == "Feather earned"
}

test "only the tab that lays the tenth word celebrates" {
  (tab, other) = (open_tab("/"), open_tab("/"))
  play(other, first_words(good_line, 9))
  play(tab, "tamer")
  expect is_celebrating(tab) and not is_celebrating(other) and note(other) == "Feather earned"
}

test "a feather outlasts its try, and isn't earned twice" {
  tab = open_tab("/")
  play(tab, good_line)
  choose(tab, "Start again")
  expect note(tab) == "Feather earned" and not is_celebrating(tab)
  play(tab, good_line)
  expect note(tab) == "Feather earned" and not is_celebrating(tab)
}

test "there's none to earn after a flood, on a later try or on a drifting island" {
  tab = open_tab("/")
  play(tab, poor_line)
  expect note(tab) == ""
  tab.click("Start again")
  expect note(tab) == ""
  play(tab, good_line)
  expect note(tab) == "" and not is_celebrating(tab)
  choose(tab, "A random island")
  expect note(tab) == ""
}

test "the tenth word has to come before the player's own midnight" {
  tab = open_blank_tab()
  tab.set_time_zone("Asia/Kathmandu")
  tab.visit("/")
  play(tab, first_words(good_line, 9))

  // It was 14:45 there when the page opened.
  is_late = each(false, true)
  wait(if is_late { 9h + 15m } else { 9h + 14m })
  expect note(tab) == if is_late { "" } else { "Feather in 1 more week" }
  play(tab, "tamer")
  expect shown(tab, ".scores dd") == "10|10|10" and is_celebrating(tab) == not is_late
  expect note(tab) == if is_late { "" } else { "Feather earned" }
}

test "a tenth word after midnight earns no feather, and keeps the page on its island" {
  set_time_limit(120s)
  tab = open_tab("/")
  play(tab, first_words(good_line, 9))
  wait(24h)
  play(tab, "tamer")
  expect read_almanac(tab) == ["0|0", "Island of 2027-03-01 10 weeks dry, 0 hints, afloat"]
  tab.reload()
  expect shown(tab, "hgroup p") == "Island of 2027-03-01"
  go_to(tab, "2027-02-28")
  play(tab, poor_line)
  tab.click("Today's island")
  expect shown(tab, "hgroup p") == "Island of 2027-03-02"
}
