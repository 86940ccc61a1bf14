// Steps and questions that the page tests share.
import test_tabs { BrowserTab, css, open_blank_tab }

// The poor line floods the islands of 2027-02-28 and 2027-03-01 in week 6. The good one keeps the
// second of those dry for ten weeks.
pub const poor_line = "fizzy jazzy dizzy fuzzy pizza woozy"
pub const good_line = "mocha egret geode apron reign riser elope recap agate tamer"

// Opens the page with nothing saved but this, from before there was an almanac.
pub fn open_old_save(save: Str, has_touch: Bool = false) -> BrowserTab {
  tab = open_blank_tab()
  if has_touch { tab.add_touch_screen() }
  tab.store(:local, "almanac", none)
  tab.store(:local, "reeds", save)
  tab.visit("/")
  tab
}

// A first visit, on a touch screen of this size.
pub fn open_phone(width: Int, height: Int) -> BrowserTab {
  tab = open_blank_tab()
  tab.add_touch_screen()
  tab.resize(width, height)
  tab.visit("/")
  tab
}

// Opens the page on a game of these words, oldest first.
pub fn open_on(words: Str) -> BrowserTab {
  laid = words.replace(" ", `","`)
  open_old_save(`{"current":{"title":"Sample","laid":["` + laid + `"]}}`)
}

pub fn open_sample() -> BrowserTab { open_on("ETHER TENSE ABOUT") }

pub fn spell(tab: BrowserTab, word: Str) {
  for letter in word.chars { tab.press("{letter}") }
}

pub fn play(tab: BrowserTab, line: Str) {
  for word in line.words() {
    spell(tab, word)
    tab.press("enter")
  }
}

// Presses one of the buttons behind "New island".
pub fn choose(tab: BrowserTab, button: Str) {
  tab.click("New island")
  tab.click(css("dialog button", text: button))
}

// Goes to an island by the almanac's field.
pub fn go_to(tab: BrowserTab, entry: Str) {
  tab.click("Almanac")
  tab.type("Go to a date or a number", entry)
  tab.press("enter")
}

// The two streaks, and then a line for each row, which ends in a star if it has a feather.
pub fn read_almanac(tab: BrowserTab) -> List<Text> {
  tab.click("Almanac")
  feathered = tab.texts(css("tr:has(.feather) .row-link"))
  rows = tab.texts(css("tr:has(.row-link)"))
  lines = List.filled_by(rows.size, at => {
    rows[at] + (if feathered.has(tab.texts(css(".row-link"))[at]) { " *" } else { "" })
  })

  streaks = shown(tab, ".streaks dd")
  tab.click("Back to the lake")
  [streaks] + lines
}

// Both tabs act at once: `other` moves, and its save lands before `tab` hears of it.
pub fn move_unheard(tab: BrowserTab, move: fn(BrowserTab)) {
  other = open_blank_tab(browser: "other")
  for key in ["reeds", "almanac"] { other.store(:local, key, tab.stored(:local, key)) }
  other.visit("/")
  move(other)
  tab.store(:local, "almanac", other.stored(:local, "almanac"), is_heard: false)
}

pub fn shown(tab: BrowserTab, selector: Str) -> Text { tab.texts(css(selector)).join("|") }

// The three layers on show, oldest first.
pub fn layers_of(tab: BrowserTab) -> Text {
  letters = tab.texts(css(".layer text"))
  [2, 1, 0]
    .map(depth => [0, 1, 2, 3, 4].map(column => letters[column * 3 + depth]).join(""))
    .join(" ")
}
