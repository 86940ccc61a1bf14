// Which keys are green, and which fade.
import test_tabs { css }
import ./helpers { open_sample, play, shown, slots, spell }

with test_tabs

test "the keys show which letters lift, and which lead nowhere" {
  tab = open_sample()
  expect shown(tab, ".lifts") == "E|R|T|O|P|S|F|H|C|V|B|M"
  tab.click("Q")
  expect tab.count(css(".dead-end")) == 25
  tab.click("Z")
  expect shown(tab, ".message") == "No unused word starts with QZ."
  tab.click("Erase")
  expect slots(tab) == "Q"
}

test "the green keys are for the column that's being typed over" {
  tab = open_sample()
  spell(tab, "c")
  expect shown(tab, ".lifts") == ""
  spell(tab, "a")
  expect shown(tab, ".message") == "Green keys make a word in column 3."

  // EON and YON are words too, but no listed word starts with CAE or CAY.
  expect shown(tab, ".lifts") == "W|T|I|S|D|C"
  spell(tab, "b")
  expect shown(tab, ".lifts") == "B"
  expect tab.attribute("B", "title") == "Lifts this column"
  expect tab.attribute("L", "title") == "Lets this column sag"
  expect tab.attribute("P", "title") == "Leads to no unused word"
}

test "a key fades if it leads only to used words, even ones that have rotted" {
  tab = open_sample()
  spell(tab, "abo")
  expect shown(tab, ".key:not(.dead-end, .erase)") == "R|D|V"
  tab.press("escape")
  play(tab, "cabby")
  spell(tab, "eth")
  expect shown(tab, ".key:not(.dead-end, .erase)") == "I|O"
  spell(tab, "e")
  expect shown(tab, ".trouble") == "No unused word starts with ETHE."
}
