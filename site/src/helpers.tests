// Steps and questions that the page tests share. A test's clock starts on 2027-03-01 at 09:00 UTC,
// so with nothing saved the page opens on BLEAK, RASPS and OVOID.
import json { Json }
import test_tabs { BoundingBox, BrowserTab, css, open_blank_tab }

// The poor line floods the islands of 2027-02-28 and 2027-03-01 in week 6. The good one keeps the
// second of those dry for ten weeks.
pub const poor_line = "fizzy jazzy dizzy fuzzy pizza woozy"
pub const good_line = "mocha egret geode apron reign riser elope recap agate tamer"

// This floods the sample island in week 6.
pub const sample_flood = "fizzy dizzy fuzzy jazzy tizzy pizza"

pub fn first_words(line: Str, count: Int) -> Text { line.words().list()[..count].join(" ") }

// Opening the page

// These are written as older pages wrote them, and leave out a field that's none. They aren't the
// rules' own types, since a change to those mustn't change the saves that are tried.
pub data SavedGame { title: Text, laid: List<Text>, hinted_weeks: List<Int>? }

pub data OldSave {
  current: SavedGame? = none,
  best: Int? = none,
  best_unaided: Int? = none,
  hinted_earlier: List<Text>? = none,
}

pub data SavedTries { latest: SavedGame, earned_feather: Bool? = none }
pub data AlmanacSave { islands: Map<Text, SavedTries>, best: Int? = none }

pub SavedGame is Json
pub AlmanacSave is Json
pub OldSave is Json

// The words come oldest first, beginning with the opening's three.
pub fn saved_game(title: Str, words: Str, hinted_weeks: List<Int>? = none) -> SavedGame {
  SavedGame { title, laid: words.words().list().map(word => word.upper_ascii()), hinted_weeks }
}

pub fn store_old_save(tab: BrowserTab, save: OldSave) {
  tab.store(:local, "reeds", json.encode(save))
}

// Opens the page with nothing saved but this, from before there was an almanac.
pub fn open_old_save(save: OldSave, has_touch: Bool = false) -> BrowserTab {
  tab = open_blank_tab()
  if has_touch { tab.add_touch_screen() }
  tab.store(:local, "almanac", none)
  store_old_save(tab, save)
  tab.visit("/")
  tab
}

pub fn open_almanac_save(save: AlmanacSave) -> BrowserTab {
  tab = open_blank_tab()
  tab.store(:local, "almanac", json.encode(save))
  tab.visit("/")
  tab
}

// Opens the page on a game of these words. No date or number opens on words of a test's choosing,
// so they have to come from a save. An old save is the simplest, since the page opens on its game
// whatever the date. The title is no place's, so "Start again" goes back to the first three words.
pub fn open_on(words: Str, has_touch: Bool = false) -> BrowserTab {
  open_old_save(OldSave { current: saved_game("Sample", words) }, has_touch: has_touch)
}

pub fn open_sample(has_touch: Bool = false) -> BrowserTab {
  open_on("ETHER TENSE ABOUT", has_touch: has_touch)
}

// A first visit, on a touch screen of this size.
pub fn open_phone(width: Int, height: Int) -> BrowserTab {
  tab = open_blank_tab()
  tab.add_touch_screen()
  tab.resize(width, height)
  tab.visit("/")
  tab
}

// Steps

pub fn spell(tab: BrowserTab, word: Str) {
  for letter in word.chars { tab.press("{letter}") }
}

pub fn play(tab: BrowserTab, line: Str) {
  for word in line.words() {
    spell(tab, word)
    tab.press("enter")
  }
}

pub fn ask_for_hint(tab: BrowserTab, letters: Str) {
  spell(tab, letters)
  tab.click("Hint")
}

// Presses one of the buttons behind "New island".
pub fn choose(tab: BrowserTab, button: Str) {
  tab.click("New island")
  tab.click(css("dialog button", text: button))
}

// Goes to an island by the almanac's field.
pub fn go_to(tab: BrowserTab, entry: Str) {
  tab.click("Almanac")
  tab.type("Go to a date or a number", entry)
  tab.press("enter")
}

// Both tabs act at once: `other` moves, and its save lands before `tab` hears of it.
pub fn move_unheard(tab: BrowserTab, move: fn(BrowserTab)) {
  other = open_blank_tab(browser: "other")
  for key in ["reeds", "almanac"] { other.store(:local, key, tab.stored(:local, key)) }
  other.visit("/")
  move(other)
  tab.store(:local, "almanac", other.stored(:local, "almanac"), is_heard: false)
}

// Changes the almanac's save as someone might by hand, and reloads.
pub fn edit_save(tab: BrowserTab, was: Str, now: Str) {
  save = tab.stored(:local, "almanac") else panic("nothing is saved")
  expect save.contains(was)
  tab.store(:local, "almanac", save.replace(was, now))
  tab.reload()
}

// Questions

// The selector for every warning and toast.
pub const notices = "#notices [role=alert], .toast"

pub fn shown(tab: BrowserTab, selector: Str) -> Text { tab.texts(css(selector)).join("|") }

// The letters in the slots.
pub fn slots(tab: BrowserTab) -> Text { tab.texts(css(".typed .bundle text")).join("") }

// The three layers on show, oldest first.
pub fn layers_of(tab: BrowserTab) -> Text {
  letters = tab.texts(css(".layer text"))
  [2, 1, 0]
    .map(depth => [0, 1, 2, 3, 4].map(column => letters[column * 3 + depth]).join(""))
    .join(" ")
}

// The two streaks, and then a line for each row, which ends in a star if it has a feather.
pub fn read_almanac(tab: BrowserTab) -> List<Text> {
  tab.click("Almanac")
  feathered = tab.texts(css("tr:has(.feather) .row-link"))
  rows = tab.texts(css("tr:has(.row-link)"))
  lines = List.filled_by(rows.size, at => {
    rows[at] + (if feathered.has(tab.texts(css(".row-link"))[at]) { " *" } else { "" })
  })

  streaks = shown(tab, ".streaks dd")
  tab.click("Back to the lake")
  [streaks] + lines
}

// Presses "Copy result", and returns the lines that were copied.
pub fn copy_result(tab: BrowserTab) -> List<Text> {
  tab.click("Copy result")
  (tab.copied() else "").lines().map(line => "{line}")
}

// Floods whichever island the tab is on, and returns the ending's heading. The copied result has to
// end its second line with that.
pub fn play_to_flood(tab: BrowserTab) -> Text {
  play(tab, "{sample_flood} jiffy puffy huffy")
  outcome = shown(tab, ".ending h2")
  expect copy_result(tab)[1] == "{shown(tab, "hgroup p")}: {outcome}"
  outcome
}

pub fn is_in_view(box: BoundingBox, width: Int, height: Int) -> Bool {
  box.x >= 0.0
    and box.y >= 0.0
    and box.x + box.width <= F64(width)
    and box.y + box.height <= F64(height)
}

// The word that Hint has put in the slots, and its line, for the most endangered column.
pub fn expect_hint(tab: BrowserTab, word: Str, column: Int) {
  expect slots(tab) == word and shown(tab, ".advice") == hint_line(word, column)
}

pub fn hint_line(word: Str, column: Int) -> Text {
  "Hint: {word} lifts column {column}, the most endangered."
}
