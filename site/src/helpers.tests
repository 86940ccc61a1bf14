// Steps and questions that the page tests share.
import test_tabs { BrowserTab, css, open_tab }

// Opens the page on a game of these words, oldest first.
pub fn open_on(words: Str) -> BrowserTab {
  tab = open_tab("/")
  laid = words.replace(" ", `","`)
  tab.store(:local, "reeds", `{"current":{"title":"Sample","laid":["` + laid + `"]}}`)
  tab.reload()
  tab
}

pub fn open_sample() -> BrowserTab { open_on("ETHER TENSE ABOUT") }

pub fn spell(tab: BrowserTab, word: Str) {
  for letter in word.chars { tab.press("{letter}") }
}

pub fn play(tab: BrowserTab, line: Str) {
  for word in line.words() {
    spell(tab, word)
    tab.press("enter")
  }
}

// Both tabs act at once: `other` moves, and its save lands before `tab` hears of it.
pub fn move_unheard(tab: BrowserTab, move: fn(BrowserTab)) {
  other = open_tab("/", browser: "other")
  other.store(:local, "reeds", tab.stored(:local, "reeds"))
  move(other)
  tab.store(:local, "reeds", other.stored(:local, "reeds"), is_heard: false)
}

pub fn shown(tab: BrowserTab, selector: Str) -> Text { tab.texts(css(selector)).join("|") }

// The three layers on show, oldest first.
pub fn layers_of(tab: BrowserTab) -> Text {
  letters = tab.texts(css(".layer text"))
  [2, 1, 0]
    .map(depth => [0, 1, 2, 3, 4].map(column => letters[column * 3 + depth]).join(""))
    .join(" ")
}
