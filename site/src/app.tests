import test_tabs { BrowserTab, css, open_blank_tab, open_tab, wait }
import time { Date }
import ./helpers {
  choose, first_words, layers_of, open_on, open_sample, play, sample_flood, shown, slots, spell,
}
import ./rules/game { Game }
import ./rules/words { listed }

with test_tabs

test "a word is forecast, and then laid as forecast" {
  tab = open_sample()
  expect tab.texts(css(".outlook"))[0] == "12 words"
  expect shown(tab, ".pattern") == "_AT|_BE|_ON|_US|_TE"
  spell(tab, "cabbyx")
  expect shown(tab, ".outlook") == "CAT → 8|ABE → 5|BON → 5|BUS → 8|YTE → 5"
  expect shown(tab, ".message") == "CABBY makes CAT, BUS. Everyone stays dry."
  expect shown(tab, ".heading") == "→"
  tab.press("enter")
  expect tab.texts(css(".layer text")).join("") == "CATABEBONBUSYTE"
  expect tab.texts(css(".lifted .layer text")).join("") == "CATBUS"
  expect shown(tab, ".gauge text") == "8|5|5|8|5" and tab.count(css(".pip.filled")) == 31
  expect shown(tab, ".scores dd") == "1|1|1"
}

test "an arrow is on the side that its hut would slide to, and points that way" {
  tab = open_sample()

  // FIZZY lifts only the first column, and DELTA only the last.
  spell(tab, "fizzy")
  expect shown(tab, ":nth-child(1 of .hut) > .heading") == "→"
  expect tab.attribute(css(".heading"), "x") == "42"
  tab.press("escape")
  spell(tab, "delta")
  expect shown(tab, ":nth-child(3 of .hut) > .heading") == "←"
  expect tab.attribute(css(".heading"), "x") == "-42"
}

test "Backspace erases one letter, and the browser's shortcuts type none" {
  tab = open_sample()
  spell(tab, "cab")
  tab.press("backspace")
  for key in ["ctrl+e", "alt+e", "meta+e", "7", "left"] { tab.press(key) }
  expect slots(tab) == "CA"
}

test "the keys show which letters lift, and which lead nowhere" {
  tab = open_sample()
  expect shown(tab, ".lifts") == "E|R|T|O|P|S|F|H|C|V|B|M"
  tab.click("Q")
  expect tab.count(css(".dead-end")) == 25
  tab.click("Z")
  expect shown(tab, ".message") == "No unused word starts with QZ."
  tab.click("Erase")
  expect slots(tab) == "Q"
}

test "the green keys are for the column that's being typed over" {
  tab = open_sample()
  spell(tab, "c")
  expect shown(tab, ".lifts") == ""
  spell(tab, "a")
  expect shown(tab, ".message") == "Green keys make a word in column 3."

  // EON and YON are words too, but no listed word starts with CAE or CAY.
  expect shown(tab, ".lifts") == "W|T|I|S|D|C"
  spell(tab, "b")
  expect shown(tab, ".lifts") == "B"
  expect tab.attribute("B", "title") == "Lifts this column"
  expect tab.attribute("L", "title") == "Lets this column sag"
  expect tab.attribute("P", "title") == "Leads to no unused word"
}

test "a key fades if it leads only to used words, even ones that have rotted" {
  tab = open_sample()
  spell(tab, "abo")
  expect shown(tab, ".key:not(.dead-end, .erase)") == "R|D|V"
  tab.press("escape")
  play(tab, "cabby")
  spell(tab, "eth")
  expect shown(tab, ".key:not(.dead-end, .erase)") == "I|O"
  spell(tab, "e")
  expect shown(tab, ".trouble") == "No unused word starts with ETHE."
}

test "short, unknown and used words are refused" {
  tab = open_sample()
  play(tab, "cab")
  expect shown(tab, ".message") == "A layer needs five letters."
  play(tab, "zz")
  expect shown(tab, ".message") == "CABZZ isn't in the word list."
  tab.press("escape")
  play(tab, "cabby ether")
  expect shown(tab, ".message") == "ETHER has been used, and can't return."
  expect shown(tab, ".scores dd") == "1|1|1"
}

test "the first and last words of the list can be laid, and are still there after a reload" {
  tab = open_sample()
  line = "{listed[0]} {listed[listed.size - 1]}"
  play(tab, line)
  tab.reload()
  expect layers_of(tab) == "ABOUT {line}"
}

test "a flood is warned of, ends the game, and leaves a result to share" {
  tab = open_sample()
  play(tab, first_words(sample_flood, 5))
  spell(tab, "pizza")
  expect shown(tab, ".message") == "PIZZA makes no words. A hut would flood!"
  tab.click("Lay the reeds")
  play(tab, "reeds")
  expect shown(tab, ".ending h2") == "5 weeks dry, with 0 hints"
  expect tab.count(css(".logbook li")) == 6
  tab.click("Copy result")
  expect tab.is_visible("Copied.")
  tab.click("Build another island")
  expect shown(tab, ".scores dd") == "0|5|5"
}

test "the logbook lists the newest week first" {
  tab = open_sample()
  play(tab, "cabby fizzy")
  expect shown(tab, ".when") == "Week 2|Week 1"
  expect shown(tab, ".harvest") == "no words|CAT, BUS" and shown(tab, ".made") == "C|B"
}

test "leaving an island asks first, and today's island is always the same" {
  tab = open_tab("/")
  opening = shown(tab, ".layer text")
  play(tab, "fizzy")
  spell(tab, "re")
  tab.click("New island")
  tab.click("Stay here")
  expect shown(tab, ".scores dd") == "1|1|1" and tab.count(css(".typed")) == 2
  choose(tab, "Start again")
  expect shown(tab, ".layer text") == opening and tab.count(css(".typed")) == 0
}

fn shows_island_of(tab: BrowserTab, day: Str) -> Bool {
  date = Date.parse(day) else panic("not a date")
  shown(tab, "hgroup p") == "Island of {day}"
    and layers_of(tab) == Game.daily(date, listed).laid.join(" ")
}

// A test's clock starts on 2027-03-01, at 09:00 UTC.
test "today's island goes by the player's own date, whoever they are" {
  tab = open_tab("/")
  expect shows_island_of(tab, "2027-03-01")
  expect shows_island_of(open_tab("/", browser: "friend"), "2027-03-01")
  behind = open_blank_tab(browser: "traveler")
  behind.set_time_zone("Pacific/Honolulu")
  behind.visit("/")
  expect shows_island_of(behind, "2027-02-28")
}

test "the next day loads its own island, and offers it on a page that was left open" {
  tab = open_tab("/")
  play(tab, "fizzy")
  stale = open_tab("/", browser: "left open overnight")
  wait(24h)
  tab.reload()
  expect shows_island_of(tab, "2027-03-02") and shows_island_of(stale, "2027-03-01")
  choose(stale, "Today's island")
  expect shows_island_of(stale, "2027-03-02")
}

test "each random island is new, and is the one that its number opens" {
  tab = open_sample()
  var openings = Set<Text>()
  for _ in 0..3 {
    tab.click("New island")
    tab.click("A random island")
    number =
      shown(tab, "hgroup p").strip_prefix("Drifting island ")?.to_int() else panic("no number")
    expect layers_of(tab) == Game.open("", number, listed).laid.join(" ")
    openings.add(layers_of(tab))
  }

  expect openings.size == 3
}

test "random use never breaks the page" {
  set_time_limit(120s)
  open_tab("/").run_random_steps(60)
}

test "the page fits a phone, and the keys hold still as messages change" {
  tab = open_sample()
  tab.resize(360, 740)
  before = tab.bounding_box("Q")
  tab.click("Hint")
  expect tab.bounding_box("Q") == before
  expect not tab.overflows_horizontally(css("html"))
}

test "a hint can be read on a phone that's held sideways" {
  tab = open_sample()
  tab.resize(740, 360)
  tab.click("Hint")
  advice = tab.bounding_box(css(".advice"))
  expect advice.y >= 0.0 and advice.y + advice.height <= 360.0
}

fn style_of(tab: BrowserTab, selector: Str) -> Text {
  tab.attribute(css(selector), "style") else ""
}

test "columns are drawn at their heights, with the huts on top and the worst one ringed" {
  tab = open_sample()
  play(tab, "cabby")
  expect style_of(tab, ".pile:nth-child(2)").contains("translate(-176px, 182px)")
  expect style_of(tab, ".pile:nth-child(3)").contains("translate(-88px, 218px)")
  expect style_of(tab, ".pile + .hut").contains("translate(-88px, 218px)")
  expect style_of(tab, ":nth-child(2 of .hut)").contains("translate(0px, 218px)")
  expect style_of(tab, ":nth-child(3 of .hut)").contains("translate(176px, 218px)")
  expect tab.attribute(css(".worst"), "transform") == "translate(-88 428)"
}

test "Enter lays a clicked word, but on a focused button it only presses that" {
  tab = open_sample()
  for letter in "CABBY".chars { tab.click("{letter}") }
  tab.press("enter")
  spell(tab, "reeds")
  tab.press_in("How to play", "enter")
  expect tab.is_visible("Keep everyone dry")
  tab.press("backspace")
  tab.press("escape")
  expect shown(tab, ".scores dd") == "1|1|1" and tab.count(css(".typed")) == 5
}

test "Enter lays a clicked word on an island that has just been built" {
  tab = open_sample()
  play(tab, sample_flood)
  tab.click("Build another island")
  for letter in "CABBY".chars { tab.click("{letter}") }
  tab.press("enter")
  expect layers_of(tab).ends_with("CABBY")
}

test "Enter that's held on Hint doesn't go on to lay the hinted word" {
  tab = open_sample()
  tab.focus("Hint")
  tab.key_down("enter")
  tab.key_repeat("enter")
  tab.key_up("enter")
  expect layers_of(tab) == "ETHER TENSE ABOUT" and tab.count(css(".typed")) == 5
}

test "POPUP makes PEE, and HONED is accepted" {
  tab = open_on("ABOUT ELECT EAGLE")
  expect tab.texts(css(".pattern"))[0] == "_EE" and tab.texts(css(".outlook"))[0] == "9 words"
  play(tab, "popup")
  expect shown(tab, ".harvest") == "PEE, PET" and shown(tab, ".gauge text") == "8|5|5|5|8"
  play(tab, "honed")
  expect shown(tab, ".gauge text") == "7|4|4|4|7"
}

test "a blank slot doesn't count a word that no listed word would make" {
  // _IA could only be VIA, and no listed word ends in V.
  tab = open_on("ETHER PASTA CHILI")
  expect shown(tab, ".outlook") == "0 words|1 word|2 words|1 word|0 words"
  spell(tab, "z")
  expect shown(tab, ".outlook") == "ZCP → 5|1 word|2 words|1 word|0 words"
}

test "a blank slot doesn't count a word that only used words would make" {
  // Only EJECT and FJORD would make JAM.
  (second, count) = each(("ABOUT", "9 words"), ("FJORD", "8 words"))
  tab = open_on("EJECT {second} SMILE TABLE")
  expect tab.texts(css(".pattern"))[1] == "_AM" and tab.texts(css(".outlook"))[1] == count
}
