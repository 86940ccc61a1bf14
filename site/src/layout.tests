// What fits in the window, and where the notices lie.
import test_tabs { BrowserTab, css, open_tab }
import time { Date }
import ./helpers {
  OldSave, choose, go_to, good_line, is_in_view, layers_of, notices, open_old_save, open_on,
  open_phone, open_sample, play, poor_line, saved_game, shown, spell,
}
import ./rules/game { Game }
import ./rules/hint
import ./rules/island { Island }
import ./rules/words { listed }

with test_tabs

const styles: Str = embed "../style.css"

// What browsers leave of common phones, tablets and laptops.
const windows: List<(Int, Int)> = [
  (360, 650), (375, 667), (390, 664), (414, 719), (360, 740), (412, 839),
  (768, 950), (1024, 690), (1280, 630), (1366, 650), (1536, 730), (1920, 950),
]

// This is what it means for the page to fit: all that's needed to play is in view, and can be read.
// A click scrolls its button into view, so it also checks that the page is still at its top.
fn expect_fits(tab: BrowserTab, width: Int, height: Int) {
  tab.resize(width, height)
  expect tab.bounding_box(css(".masthead")).y == 0.0
  expect not tab.overflows_horizontally(css("html, .feather-note, .scores, .scores *"))
  expect tab.bounding_boxes(css(".below button")).all(box => is_in_view(box, width, height))
  if tab.count(css(".ending")) == 0 {
    expect shown(tab, ".controls .actions button") == "Hint|Clear|Lay the reeds"
    expect_readable_lines(tab)
  }

  expect tab.bounding_boxes(css(".scores dd")).all(score => score.height >= 20.0)
  parts = tab.bounding_boxes(css("h1, hgroup p, .feather-note, .scores div, .tools button"))
  for index, part in parts {
    expect is_in_view(part, width, height)
    expect not parts[..index].any(other => other.overlaps(part))
  }
}

fn expect_fits_every_window(tab: BrowserTab) {
  for (width, height) in windows { expect_fits(tab, width, height) }
}

// A test can't ask for a font's size. So this scales the style sheet's as the scene is scaled, and
// the lines' boxes show that no other rule has shrunk them.
fn expect_readable_lines(tab: BrowserTab) {
  rule = styles.cut_text(".scene .outlook \{ font-size: ").1 else panic("no rule for the lines")
  units = rule.cut_text("px").0.to_float() else panic("no size in the rule")
  scene = tab.bounding_box(css(".scene"))
  pixels = units * min(scene.width / 470.0, scene.height / 455.0)
  expect pixels >= 11.0
  lines = tab.bounding_boxes(css(".outlook"))
  expect lines.size == 5 and lines.all(line => line.height >= pixels)
  for i in 1..5 {
    expect lines[i - 1].x + lines[i - 1].width + 2.0 <= lines[i].x
  }
}

test "a first week fits each common window, blank, typed or hinted, and its keys hold still" {
  set_time_limit(120s)
  (width, height) = each(windows)
  tab = open_sample()
  expect_fits(tab, width, height)
  key = tab.bounding_box("Q")
  spell(tab, "cabby")
  expect_fits(tab, width, height)
  tab.click("Hint")
  expect_fits(tab, width, height)
  expect tab.bounding_box("Q") == key
}

test "the page fits every common window, with the longest messages" {
  set_time_limit(120s)
  tab = open_sample(has_touch: each(false, true))

  // The hint then has to say that it has passed over the worst column.
  play(tab, "clean")
  for step in ["", "Hint", "Clear"] {
    if step != "" { tab.click(step) }
    expect_fits_every_window(tab)
  }
}

test "the page fits every common window, beside a feather's note or a try's number" {
  set_time_limit(120s)
  best = each(0, 1000)
  tab = open_old_save(OldSave { best, best_unaided: best }, has_touch: each(false, true))
  expect shown(tab, ".scores dd") == "0|{best}|{best}"
  for step in ["the countdown", "the feather", "a second try"] {
    if step == "the feather" { play(tab, good_line) }
    if step == "a second try" { choose(tab, "Start again") }
    expect_fits_every_window(tab)
  }
}

// These make WWW, WMM beside WMM, and HMM beside HMM in bold.
test "the page fits every common window, with the widest letters under the slots" {
  set_time_limit(120s)
  (words, typed) = each(
    ("ETHER TENSE ABOUT", ""),
    ("ABOUT SWAMP SWAMI", "wwwww"),
    ("ABOUT COMMA MUMMY", "wwwww"),
    ("ABOUT COMMA MUMMY", "hhhhh"),
  )

  tab = open_on(words)
  expect layers_of(tab) == words
  spell(tab, typed)
  expect_fits_every_window(tab)
}

// The island of 2027-03-01, after a hint has been laid in each of these weeks.
fn after_hints(weeks: Int) -> Island {
  day = Date.parse("2027-03-01") else panic("not a date")
  var home = Game.daily("", day, listed).replay(listed) else panic("an opening is legal")
  for _ in 0..weeks {
    home.lay(hint.advise(home, "", listed)?.word else panic("no hint"), listed)
  }

  home
}

// The ending is longest after hints on an earlier try, and has a fourth button off today's island.
fn expect_longest_ending_fits(tab: BrowserTab) {
  expect tab.count(css(".ending button")) == 4
  expect shown(tab, ".ending h2").ends_with("after hints on an earlier try")
  expect_fits_every_window(tab)
}

test "the page and its longest ending fit every common window, with scores of any length" {
  set_time_limit(120s)
  weeks = each(1, 10, 100, 1000)
  var home = after_hints(weeks)

  title = "Island of 2027-02-28"
  current =
    saved_game(title, home.used.join(" "), hinted_weeks: List.filled_by(weeks, at => at + 1))
  save = OldSave { current, best: weeks, best_unaided: weeks, hinted_earlier: [title] }
  tab = open_old_save(save, has_touch: each(false, true))
  tab.click("Hint")
  expect shown(tab, ".scores dd") == "{weeks}|{weeks}|{weeks}"
  expect_fits_every_window(tab)

  tab.click("Clear")
  while home.raft.is_dry() {
    unused = listed.filter(word => not home.used.has(word))
    worst = unused.min_by(word => home.raft.after(word).floor.sum(level => Int(level))) else break
    home.lay(worst, listed)
    play(tab, worst)
  }

  expect_longest_ending_fits(tab)

  // The next try floods too, with its number beside the title.
  tab.click("Start again")
  play(tab, poor_line)
  expect shown(tab, "hgroup p") == "{title}, try 2"
  expect_longest_ending_fits(tab)
}

test "the page fits a phone through a hundred weeks of taps, and after a reload" {
  set_time_limit(5m)
  tab = open_phone(360, 740)
  for _ in 0..100 {
    tab.tap("Hint")
    tab.tap("Lay the reeds")
  }

  expect layers_of(tab).ends_with("HASPS") and shown(tab, ".scores dd") == "100|100|0"
  expect_fits(tab, 360, 740)
  tab.reload()
  for (width, height) in [(360, 740), (390, 664), (360, 650)] { expect_fits(tab, width, height) }
}

// The lake's height allows for a masthead of two rows on a phone, and one in a wider window (see
// `--rest` in style.css). A row that wrapped would push the buttons out of view. The common windows
// leave gaps, so this tries the widths between them too.
test "the masthead never wraps into the keyboard's room" {
  set_time_limit(120s)
  tab = open_tab("/")
  for (widths, height) in [([330, 340, 360, 390, 540], 95.0), ([660, 700, 820, 900, 970], 69.0)] {
    for width in widths {
      tab.resize(width, 650)
      expect tab.bounding_box(css(".masthead")).height <= height
    }
  }
}

test "a hint can be read on a phone that's held sideways" {
  tab = open_sample()
  tab.resize(740, 360)
  tab.click("Hint")
  expect is_in_view(tab.bounding_box(css(".advice")), 740, 360)
}

test "How to play opens at its top on a phone, and explains feathers and tries" {
  tab = open_sample()
  tab.resize(360, 650)
  tab.click("How to play")
  expect tab.bounding_box(css("dialog h2")).y >= tab.bounding_box(css("dialog")).y
  expect is_in_view(tab.bounding_box("Back to the lake"), 360, 650)
  expect tab.has_text(css("dialog"), "for 10 weeks, before midnight, and you earn a feather")
  expect tab.has_text(css("dialog"), "Start again begins the island's next try")
}

// Notices

const warning = "Your changes couldn't be saved on this device."

test "play goes on under the warning that a move wasn't saved" {
  tab = open_phone(375, 667)
  tab.set_storage_full(true)
  play(tab, "mocha")
  for label in ["E", "G", "R", "E", "T", "Lay the reeds"] {
    expect tab.is_visible(warning)
    expect not tab.bounding_box(css("#notices")).overlaps(tab.bounding_box(label))
    tab.tap(label)
  }

  expect shown(tab, ".scores dd") == "2|2|2"
  expect_fits(tab, 375, 667)
}

test "the notice that the result was copied covers none of the ending's buttons" {
  tab = open_phone(375, 667)
  play(tab, poor_line)
  tab.tap("Copy result")
  notice = tab.bounding_box(css(".toast", showing: "Copied."))
  expect not tab.bounding_boxes(css(".ending button")).any(button => button.overlaps(notice))
}

// Stet draws its notices and its toasts as popovers, so this would find a new kind too.
fn expect_notices_clear(tab: BrowserTab, count: Int, needed: Str) {
  expect tab.count(css(notices)) == count
  for (width, height) in windows {
    tab.resize(width, height)
    lists = tab.bounding_boxes(css("[popover]:has(button)"))
    targets = tab.bounding_boxes(css(needed))
    for index, list in lists {
      expect is_in_view(list, width, height)
      expect not (targets + lists[..index]).any(other => other.overlaps(list))
    }

    expect tab.bounding_boxes(css("[popover] button")).all(box => is_in_view(box, width, height))
  }
}

test "notices are in view and cover nothing that's needed, in every common window" {
  set_time_limit(120s)
  needed = ".slot, .messages, .below section button, .scores, .tools"
  tab = open_old_save(OldSave {}, has_touch: each(false, true))
  for number in 1..=6 {
    go_to(tab, "{number}")
    play(tab, "fizzy")
  }

  choose(tab, "Today's island")
  tab.set_storage_full(true)
  tab.click("Hint")
  expect_notices_clear(tab, 1, needed)
  expect_fits_every_window(tab)

  // The almanac's rows make it as tall as a phone.
  for opener in ["How to play", "Almanac", "New island"] {
    tab.click(opener)
    expect_notices_clear(tab, 1, "dialog :is(h2, input, button):not([popover] *)")
    tab.press("escape")
  }

  tab.click("Clear")
  play(tab, poor_line)
  for toasts in 1..=3 {
    tab.click("Copy result")
    expect_notices_clear(tab, 1 + toasts, needed)
  }

  // The toasts outlast the ending.
  tab.click("Start again")
  expect_notices_clear(tab, 4, needed)
}
