// The picture: its columns, huts, gauges and slots.
import test_tabs { BrowserTab, css, open_tab }
import ./helpers { open_on, open_sample, play, shown, spell }

with test_tabs

fn style_of(tab: BrowserTab, selector: Str) -> Text {
  tab.attribute(css(selector), "style") else ""
}

test "columns are drawn at their heights, with the huts on top and the worst one ringed" {
  tab = open_sample()
  play(tab, "cabby")
  expect style_of(tab, ".pile:nth-child(2)").contains("translate(-176px, 182px)")
  expect style_of(tab, ".pile:nth-child(3)").contains("translate(-88px, 218px)")
  expect style_of(tab, ".pile + .hut").contains("translate(-88px, 218px)")
  expect style_of(tab, ":nth-child(2 of .hut)").contains("translate(0px, 218px)")
  expect style_of(tab, ":nth-child(3 of .hut)").contains("translate(176px, 218px)")
  expect tab.attribute(css(".worst"), "transform") == "translate(-88 428)"
}

test "an arrow is on the side that its hut would slide to, and points that way" {
  tab = open_sample()

  // FIZZY lifts only the first column, and DELTA only the last.
  spell(tab, "fizzy")
  expect shown(tab, ":nth-child(1 of .hut) > .heading") == "→"
  expect tab.attribute(css(".heading"), "x") == "42"
  tab.press("escape")
  spell(tab, "delta")
  expect shown(tab, ":nth-child(3 of .hut) > .heading") == "←"
  expect tab.attribute(css(".heading"), "x") == "-42"
}

test "a gauge is marked as low at 2, and not at 3" {
  tab = open_tab("/")
  play(tab, "fizzy jazzy dizzy")
  expect shown(tab, ".gauge text") == "6|3|3|6|3" and tab.count(css(".low")) == 0
  play(tab, "fuzzy")
  expect shown(tab, ".gauge text") == "5|2|2|5|2" and shown(tab, ".low text") == "2|2|2"
}

test "only the first blank slot is marked as next" {
  tab = open_tab("/")
  spell(tab, "ca")
  expect shown(tab, ".pattern") == "_OS|_IP|_DS" and shown(tab, ".next + .pattern") == "_OS"
}

test "a blank slot doesn't count a word that no listed word would make" {
  // _IA could only be VIA, and no listed word ends in V.
  tab = open_on("ETHER PASTA CHILI")
  expect shown(tab, ".outlook") == "0 words|1 word|2 words|1 word|0 words"
  spell(tab, "z")
  expect shown(tab, ".outlook") == "ZCP → 5|1 word|2 words|1 word|0 words"
}

test "a blank slot doesn't count a word that only used words would make" {
  // Only EJECT and FJORD would make JAM.
  (second, count) = each(("ABOUT", "9 words"), ("FJORD", "8 words"))
  tab = open_on("EJECT {second} SMILE TABLE")
  expect tab.texts(css(".pattern"))[1] == "_AM" and tab.texts(css(".outlook"))[1] == count
}
