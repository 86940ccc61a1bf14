// What a hint does to "Best unaided" and to the ending, in later games on the same island.
import test_tabs { open_tab, wait }
import ./helpers { choose, open_sample, play, play_to_flood, shown, slots }

with test_tabs

test "the unaided run stays ended, however long ago the hint was" {
  tab = open_sample()
  play(tab, "cabby")
  tab.click("Hint")
  tab.click("Clear")
  play(tab, "reeds fizzy")
  tab.reload()
  play(tab, "dizzy fuzzy")
  expect shown(tab, ".scores dd") == "5|5|1"
}

test "a hinted word isn't unaided when it's typed on a later try" {
  tab = open_tab("/")
  tab.click("Hint")
  word = slots(tab).lower_ascii()
  tab.press("enter")
  choose(tab, "A random island")
  tab.reload()
  choose(tab, "Today's island")
  choose(tab, "Start again")
  play(tab, word)
  expect shown(tab, ".scores dd") == "1|1|0"
}

test "weeks before an island's first hint still count, and so do those on the next day's" {
  tab = open_tab("/")
  play(tab, "cabby reeds")
  tab.click("Hint")
  choose(tab, "Start again")
  play(tab, "cabby reeds fizzy")
  expect shown(tab, ".scores dd") == "3|3|2"
  wait(24h)
  choose(tab, "Today's island")
  play(tab, "cabby reeds fizzy")
  expect shown(tab, ".scores dd") == "3|3|3"
}

test "an island that has had no hint is still unaided when it's started again" {
  tab = open_tab("/")
  play(tab, "cabby")
  choose(tab, "Start again")
  play(tab, "cabby reeds")
  expect shown(tab, ".scores dd") == "2|2|2"
  expect play_to_flood(tab).ends_with(" dry, with 0 hints")
}

test "a drifting island's hint is remembered too, and doesn't count against today's" {
  tab = open_tab("/")
  choose(tab, "A random island")
  title = shown(tab, "hgroup p")
  play(tab, "cabby")
  tab.click("Hint")
  choose(tab, "Start again")
  choose(tab, "Today's island")
  expect play_to_flood(tab).ends_with(" dry, with 0 hints")
  expect (tab.stored(:local, "almanac") else "").contains("\"hinted_earlier\":[\"{title}\"]")
}

test "a hint with no word to name ends an unaided run" {
  tab = open_sample()
  play(tab, "fizzy jazzy")
  tab.click("Hint")
  expect shown(tab, ".advice") == "No unused word can lift any column this week."
  play(tab, "dizzy")
  expect shown(tab, ".scores dd") == "3|3|2"
}
