// Going to another island, and coming back.
import test_tabs { css, open_tab }
import ./helpers { choose, go_to, layers_of, open_sample, play, read_almanac, shown, spell }
import ./rules/game { Game }
import ./rules/words { listed }

with test_tabs

test "leaving an island asks first, and today's island is always the same" {
  tab = open_tab("/")
  opening = shown(tab, ".layer text")
  play(tab, "fizzy")
  spell(tab, "re")
  tab.click("New island")
  tab.click("Stay here")
  expect shown(tab, ".scores dd") == "1|1|1" and tab.count(css(".typed")) == 2
  choose(tab, "Start again")
  expect shown(tab, ".layer text") == opening and tab.count(css(".typed")) == 0
}

test "each random island is new, and is the one that its number opens" {
  tab = open_sample()
  var openings = Set<Text>()
  for _ in 0..3 {
    tab.click("New island")
    tab.click("A random island")
    number =
      shown(tab, "hgroup p").strip_prefix("Drifting island ")?.to_int() else panic("no number")
    expect layers_of(tab) == Game.open("", number, listed).laid.join(" ")
    openings.add(layers_of(tab))
  }

  expect openings.size == 3
}

test "an island's game goes on where it was left, and its words are free on another" {
  tab = open_tab("/")
  play(tab, "mocha egret")
  tab.click("Hint")
  advice = shown(tab, ".advice")
  choose(tab, "A random island")
  expect tab.count(css(".typed")) == 0 and tab.count(css(".advice")) == 0
  play(tab, "mocha")
  expect layers_of(tab).ends_with("MOCHA")
  choose(tab, "Today's island")
  expect layers_of(tab) == "OVOID MOCHA EGRET" and shown(tab, ".advice") == advice
}

test "a friend's island is reached by its number, and today's is kept" {
  tab = open_tab("/")
  play(tab, "mocha egret")
  tab.click("Hint")
  go_to(tab, "042")
  expect shown(tab, "hgroup p") == "Drifting island 42" and layers_of(tab) == "HEXES BLIND EASEL"
  expect tab.count(css(".typed")) == 0
  play(tab, "mocha")
  tab.reload()
  expect shown(tab, "hgroup p") == "Drifting island 42" and layers_of(tab) == "BLIND EASEL MOCHA"
  choose(tab, "Today's island")
  expect shown(tab, ".scores dd").starts_with("2|") and shown(tab, ".gauge text") == "8|7|7|7|8"
  play(tab, "mocha")
  expect shown(tab, ".message") == "MOCHA has been used, and can't return."
  expect read_almanac(tab) == [
    "0|0",
    "Island of 2027-03-01 2 weeks dry, 1 hint, afloat",
    "Drifting island 42 1 week dry, 0 hints, afloat",
  ]
}
