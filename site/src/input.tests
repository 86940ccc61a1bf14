// Typing, where the focus goes, and what that does to Enter and to the page's scrolling.
import test_tabs { BrowserTab, css, open_tab }
import ./helpers {
  first_words, good_line, is_in_view, layers_of, open_sample, play, sample_flood, shown, slots,
  spell,
}

with test_tabs

fn click_keys(tab: BrowserTab, word: Str) {
  for letter in word.chars { tab.click("{letter}") }
}

fn hold_enter(tab: BrowserTab, repeats: Int) {
  tab.key_down("enter")
  for _ in 0..repeats { tab.key_repeat("enter") }
  tab.key_up("enter")
}

test "Backspace erases one letter, and the browser's shortcuts type none" {
  tab = open_sample()
  spell(tab, "cab")
  tab.press("backspace")
  for key in ["ctrl+e", "alt+e", "meta+e", "7", "left"] { tab.press(key) }
  expect slots(tab) == "CA"
}

test "Enter lays a clicked word, but on a focused button it only presses that" {
  tab = open_sample()
  click_keys(tab, "CABBY")
  tab.press("enter")
  spell(tab, "reeds")
  tab.press_in("How to play", "enter")
  expect tab.is_visible("Keep everyone dry")
  tab.press("backspace")
  tab.press("escape")
  expect shown(tab, ".scores dd") == "1|1|1" and tab.count(css(".typed")) == 5
}

test "Enter lays a clicked word on an island that has just been built" {
  tab = open_sample()
  play(tab, sample_flood)
  tab.click("Build another island")
  click_keys(tab, "CABBY")
  tab.press("enter")
  expect layers_of(tab).ends_with("CABBY")
}

type Detour =
  | nothing
  | help
  | stay
  | todays_island
  | random_island
  | almanac
  | almanac_row
  | flood
  | again
  | again_after_flood
  | hint
  | erase
  | lay

fn take_detour(tab: BrowserTab, detour: Detour, push: fn(Str)) {
  labels: List<Text> = match detour {
    :nothing => []
    :help => ["How to play", "Back to the lake"]
    :stay => ["New island", "Stay here"]
    :todays_island => ["New island", "Today's island"]
    :random_island => ["New island", "A random island"]
    :almanac => ["Almanac", "Back to the lake"]
    :almanac_row => {
      play(tab, "fizzy")
      ["Almanac", css(".row-link")]
    }
    :flood => {
      play(tab, sample_flood)
      ["Build another island"]
    }
    :again => {
      play(tab, "fizzy")
      ["New island", "Start again"]
    }
    :again_after_flood => {
      play(tab, sample_flood)
      ["Start again"]
    }
    :hint => ["Hint", "Clear"]
    :erase => ["Q", "Erase"]
    :lay => ["R", "E", "E", "D", "S", "Lay the reeds"]
  }

  for label in labels { push(label) }
}

test "Enter lays a word that was typed or clicked, whichever buttons came before" {
  set_time_limit(120s)
  tab = open_sample()
  by_mouse = each(true, false)
  take_detour(tab, each(Detour.all), label => {
    if by_mouse { tab.click(label) } else { tab.press_in(label, "enter") }
  })

  if each(true, false) { spell(tab, "cabby") } else { click_keys(tab, "CABBY") }

  tab.press("enter")
  expect layers_of(tab).ends_with("CABBY") and tab.count(css("dialog")) == 0
}

test "a typed letter takes the focus from a button, and brings the slots into view" {
  tab = open_sample()
  play(tab, first_words(sample_flood, 5))
  tab.resize(740, 360)
  tab.focus("Hint")
  tab.scroll_by(css(".logbook"), 0.0, 2000.0)
  expect tab.bounding_box(css(".next")).y < 0.0
  spell(tab, "c")
  expect not tab.is_focused("Hint") and is_in_view(tab.bounding_box(css(".next")), 740, 360)
}

test "no button of the keyboard scrolls the page from under a finger, in any shape of window" {
  set_time_limit(120s)
  (width, height) = each((320, 568), (568, 320), (740, 360), (1280, 500))
  tab = open_sample()
  tab.resize(width, height)

  for label in ["Q", "Erase", "Hint", "Clear", "Hint", "Lay the reeds"] {
    // This scrolls the button into view, as the player would.
    tab.hover(label)
    before = tab.bounding_box(css(".scene"))
    tab.click(label)
    expect tab.bounding_box(css(".scene")) == before
  }
}

test "Enter that's held on Hint doesn't go on to lay the hinted word" {
  tab = open_sample()
  tab.focus("Hint")
  hold_enter(tab, 1)
  expect layers_of(tab) == "ETHER TENSE ABOUT" and tab.count(css(".typed")) == 5
}

test "holding Enter lays a word only where one press would, wherever the focus is" {
  set_time_limit(120s)
  tab = open_sample()
  spell(tab, "cabby")
  target =
    each("How to play", "Almanac", "New island", "Q", "Erase", "Hint", "Clear", "Lay the reeds", "")
  if target != "" { tab.focus(target) }
  hold_enter(tab, each(0..4))
  tab.reload()
  lays = target == "Lay the reeds" or target == ""
  expect layers_of(tab) == if lays { "TENSE ABOUT CABBY" } else { "ETHER TENSE ABOUT" }
}

test "Enter lays a word that was typed before a dialog" {
  tab = open_tab("/")
  spell(tab, "mocha")
  tab.click("How to play")
  tab.click("Back to the lake")
  tab.press("enter")
  expect shown(tab, ".scores dd") == "1|1|1" and tab.count(css("dialog")) == 0
  spell(tab, "egret")
  tab.click("Almanac")
  tab.press("escape")
  tab.press("enter")
  expect shown(tab, ".scores dd") == "2|2|2"
  spell(tab, "geo")
  tab.click("New island")
  tab.click("Stay here")
  tab.press("enter")
  expect shown(tab, ".message") == "A layer needs five letters."
}

test "an Enter that's held to close a dialog lays nothing, and the next one does" {
  tab = open_tab("/")
  spell(tab, "mocha")
  tab.click("How to play")
  tab.focus("Back to the lake")
  hold_enter(tab, 3)
  expect tab.count(css("dialog")) == 0 and shown(tab, ".scores dd") == "0|0|0"
  expect slots(tab) == "MOCHA"
  tab.press("enter")
  expect shown(tab, ".scores dd") == "1|1|1"
}

type WayOut = button | held_enter | space | escape | outside

fn leave_dialog(tab: BrowserTab, way_out: WayOut) {
  button = if tab.count("Stay here") == 1 { "Stay here" } else { "Back to the lake" }
  match way_out {
    :button => tab.click(button)
    :held_enter => {
      tab.focus(button)
      hold_enter(tab, 3)
    }
    :space => tab.press_in(button, "space")
    :escape => tab.press("escape")
    :outside => {
      tab.point_at(css("dialog"), -10.0, 10.0)
      tab.pointer_down()
      tab.pointer_up()
    }
  }
}

test "however a dialog is opened and left, the next Enter goes to any letters in the slots" {
  set_time_limit(120s)
  tab = open_tab("/")
  way_out = each(WayOut.all)
  by_mouse = each(true, false)
  var unlaid = good_line.words().list()
  for at in 1..=tab.count(css(".tools button")) {
    opener = css(".tools button:nth-child({at})")
    word = unlaid.remove(0)
    for size in [0, 3, 5] {
      spell(tab, word[..size])
      if by_mouse { tab.click(opener) } else { tab.press_in(opener, "enter") }
      leave_dialog(tab, way_out)
      expect tab.count(css("dialog")) == 0 and tab.count(css(".typed")) == size
      expect shown(tab, ".message") != "A layer needs five letters."

      // With no letters to lay, someone who goes by the keyboard keeps their place.
      tab.press("enter")
      expect tab.count(css("dialog")) == if size == 0 { 1 } else { 0 }
      expect (shown(tab, ".message") == "A layer needs five letters.") == (size == 3)
      expect layers_of(tab).ends_with(word.upper_ascii()) == (size == 5)
      tab.press("escape")
    }
  }
}

test "after a dialog, Enter still presses a button that's reached by Tab" {
  tab = open_tab("/")
  spell(tab, "mocha")
  tab.click("How to play")
  tab.click("Back to the lake")
  for _ in 0..3 {
    if not tab.is_focused("New island") { tab.press("tab") }
  }

  tab.press("enter")
  expect tab.is_visible("Leave this island?") and shown(tab, ".scores dd") == "0|0|0"
}
