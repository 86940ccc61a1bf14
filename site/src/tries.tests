// Starting an island again.
import test_tabs { BrowserTab, css, open_tab }
import ./helpers { choose, copy_result, good_line, layers_of, play, poor_line, read_almanac, shown }

with test_tabs

test "a flood still shows when its island is chosen again, until the next try" {
  tab = open_tab("/")
  play(tab, poor_line)
  choose(tab, "Today's island")
  expect shown(tab, ".ending h2") == "5 weeks dry, with 0 hints"
  tab.click("Start again")
  expect layers_of(tab) == "BLEAK RASPS OVOID"
  play(tab, good_line)
  expect shown(tab, "hgroup p") == "Island of 2027-03-01, try 2"
  expect shown(tab, ".scores dd") == "10|10|10"
}

test "only a try that has a word can be started again" {
  tab = open_tab("/")
  for heading in ["Island of 2027-03-01", "Island of 2027-03-01, try 2"] {
    expect shown(tab, "hgroup p") == heading
    tab.click("Hint")
    tab.click("New island")
    expect not tab.is_visible("Start again")
    tab.click("Stay here")
    tab.click("Lay the reeds")
    tab.click("New island")
    expect tab.is_visible("Start again")
    tab.click("Start again")
  }

  expect shown(tab, "hgroup p") == "Island of 2027-03-01, try 3"
}

test "a second try earns no feather" {
  tab = open_tab("/")
  play(tab, poor_line)
  choose(tab, "Today's island")
  expect tab.count(css(".ending")) == 1
  choose(tab, "Start again")
  play(tab, good_line)
  expect shown(tab, "hgroup p") == "Island of 2027-03-01, try 2"
  expect shown(tab, ".scores dd") == "10|10|10"
  expect read_almanac(tab)
    == ["0|0", "Island of 2027-03-01 5 weeks dry, 0 hints, flooded 2 tries, 10 weeks at most"]
}

test "a try that's left afloat is given up, and its hint still counts" {
  tab = open_tab("/")
  play(tab, "mocha")
  tab.click("Hint")
  choose(tab, "Start again")
  play(tab, poor_line)
  expect copy_result(tab)[1]
    == "Island of 2027-03-01, try 2: 5 weeks dry, with 0 hints, after hints on an earlier try"
  expect shown(tab, ".scores dd") == "5|5|1"
  expect read_almanac(tab)
    == ["0|0", "Island of 2027-03-01 1 week dry, 1 hint, given up 2 tries, 5 weeks at most"]
}

const gives_up = "If you start again, you give up this try, and begin the next from week 1."
const loses_feather = "Only this first try can earn the feather."

// What "New island" says below its first paragraph.
fn warnings(tab: BrowserTab) -> List<Text> {
  tab.click("New island")
  said = tab.texts(css("dialog p"))
  tab.click("Stay here")
  said[1..]
}

test "New island says what starting again would cost" {
  tab = open_tab("/")
  expect warnings(tab) == []
  play(tab, "mocha")
  expect warnings(tab) == [gives_up, loses_feather]
  choose(tab, "Start again")
  play(tab, "mocha")
  expect warnings(tab) == [gives_up]
}

test "after a flood, New island offers Start again with no warning" {
  tab = open_tab("/")
  play(tab, poor_line)
  expect warnings(tab) == []
  tab.click("New island")
  expect tab.is_visible(css("dialog button", text: "Start again"))
}
