// Which island the page loads on, and what midnight does. The clock starts on 2027-03-01 at 09:00.
import clock { FakeClock }
import test_tabs { BrowserTab, css, open_blank_tab, open_tab, wait }
import time { Date }
import ./helpers { choose, layers_of, play, poor_line, shown, spell }
import ./rules/game { Game }
import ./rules/words { listed }

with test_tabs

fn shows_island_of(tab: BrowserTab, day: Str) -> Bool {
  date = Date.parse(day) else panic("not a date")
  shown(tab, "hgroup p") == "Island of {day}"
    and layers_of(tab) == Game.daily("", date, listed).laid.join(" ")
}

test "today's island goes by the player's own date, whoever they are" {
  tab = open_tab("/")
  expect shows_island_of(tab, "2027-03-01")
  expect shows_island_of(open_tab("/", browser: "friend"), "2027-03-01")
  behind = open_blank_tab(browser: "traveler")
  behind.set_time_zone("Pacific/Honolulu")
  behind.visit("/")
  expect shows_island_of(behind, "2027-02-28")
}

test "the next day loads its own island, and offers it on a page that was left open" {
  tab = open_tab("/")
  play(tab, "fizzy")
  stale = open_tab("/", browser: "left open overnight")
  wait(24h)
  tab.reload()
  expect shows_island_of(tab, "2027-03-02") and shows_island_of(stale, "2027-03-01")
  choose(stale, "Today's island")
  expect shows_island_of(stale, "2027-03-02")
}

test "the page loads on the last island just if something was done today" {
  tab = open_tab("/")
  choose(tab, "A random island")
  title = shown(tab, "hgroup p")
  play(tab, "cabby")
  tab.click("Hint")
  tab.click("Clear")
  wait(15h)
  deed = each("nothing", "typing", "a used word", "a word", "the same hint", "starting again")
  match deed {
    "typing" => spell(tab, "reeds")
    "a used word" => play(tab, "cabby")
    "a word" => play(tab, "reeds")
    "the same hint" => tab.click("Hint")
    "starting again" => choose(tab, "Start again")
    else => {}
  }

  tab.reload()
  expect shown(tab, "hgroup p") == match deed {
    "a word" | "the same hint" => title
    "starting again" => "{title}, try 2"
    else => "Island of 2027-03-02"
  }
}

test "an island that was only chosen is loaded until midnight, and not after" {
  tab = open_tab("/")
  choose(tab, "A random island")
  title = shown(tab, "hgroup p")
  wait(14h + 59m)
  tab.reload()
  expect shown(tab, "hgroup p") == title
  wait(1m)
  expect shown(tab, "hgroup p") == title
  tab.reload()
  expect shown(tab, "hgroup p") == "Island of 2027-03-02"
}

test "an ending offers today's island from midnight on" {
  tab = open_tab("/")
  play(tab, poor_line)
  wait(14h + 59m)
  expect shown(tab, ".ending button") == "Copy result|Start again|Build another island"
  wait(1m)
  expect shown(tab, ".ending button")
    == "Copy result|Start again|Today's island|Build another island"
  tab.click("Today's island")
  expect layers_of(tab) == "GROOM LARCH LEPER" and tab.count(css(".ending")) == 0
}

// A device that has slept wakes on a new date before the page's timer has run. A test can't hold a
// timer back, so it goes to Liberia in 1971, whose midnight fell at 00:44:30 UTC. The timer runs on
// the whole minute, and is half a minute late for that.
fn open_before_late_midnight() -> BrowserTab {
  start = time.parse("1971-03-02T00:44:05Z") else panic("not a moment")
  with Clock = FakeClock { ms: start.ms() } {
    tab = open_blank_tab()
    tab.set_time_zone("Africa/Monrovia")
    tab.visit("/")
    tab
  }
}

test "a tenth word after midnight earns no feather, even if the page's timer is late" {
  set_time_limit(120s)
  tab = open_before_late_midnight()
  for _ in 0..9 {
    tab.click("Hint")
    tab.press("enter")
  }

  tab.click("Hint")
  is_late = each(false, true)
  if is_late { wait(30s) }
  expect shown(tab, ".feather-note") == "Feather in 1 more week"
  tab.press("enter")
  expect shown(tab, ".scores dd") == "10|10|0"
  expect shown(tab, ".feather-note") == if is_late { "" } else { "Feather earned" }
}

test "every move notices a new date that the page's timer is late for" {
  set_time_limit(120s)
  tab = open_before_late_midnight()
  play(tab, "mocha")
  wait(30s)
  expect shown(tab, ".feather-note") == "Feather in 9 more weeks"
  move = each("a word", "a hint", "Start again", "Today's island", "A random island")
  match move {
    "a word" => play(tab, "egret")
    "a hint" => tab.click("Hint")
    else => choose(tab, move)
  }

  title = shown(tab, "hgroup p")
  expect (title == "Island of 1971-03-02") == (move == "Today's island")

  // If the move had been noted under yesterday's date, the page would load today's island.
  tab.reload()
  expect shown(tab, "hgroup p") == title
}

test "the almanac notices a new date that the page's timer is late for" {
  tab = open_before_late_midnight()
  wait(30s)
  tab.click("Almanac")
  expect tab.attribute("Go to a date or a number", "placeholder") == "1971-03-02 or 42"
}
