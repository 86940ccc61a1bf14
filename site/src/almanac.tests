// The almanac's streaks, its rows and its field.
import test_tabs { css, open_tab, wait }
import time { Date }
import ./helpers {
  AlmanacSave, SavedTries, choose, go_to, good_line, is_in_view, layers_of, open_almanac_save, play,
  read_almanac, saved_game, shown, slots, spell,
}

with test_tabs

test "an empty almanac says how to fill it" {
  tab = open_tab("/")
  expect read_almanac(tab) == ["0|0"]
  tab.click("Almanac")
  expect tab.is_visible("Lay a word, and its island will be listed here.")
}

test "feathers make a streak, which lasts a day without play" {
  set_time_limit(120s)
  tab = open_tab("/")
  tab.click("Hint")
  tab.click("Clear")
  play(tab, good_line)
  choose(tab, "Start again")
  first = "Island of 2027-03-01 10 weeks dry, 1 hint, given up 2 tries, 10 weeks at most *"
  expect read_almanac(tab) == ["1|1", first]
  wait(24h)
  tab.reload()
  expect layers_of(tab) == "GROOM LARCH LEPER" and read_almanac(tab) == ["1|1", first]
  play(tab, "elope getup agile huffy aloft aloof terra egret niece usual")
  second = "Island of 2027-03-02 10 weeks dry, 0 hints, afloat *"
  expect read_almanac(tab) == ["2|2", second, first]
  reloads = each(true, false)
  for streaks in ["2|2", "0|2"] {
    wait(24h)
    if reloads { tab.reload() }
    expect read_almanac(tab) == [streaks, second, first]
  }
}

test "the field refuses with a reason, and changes nothing" {
  tab = open_tab("/")
  spell(tab, "mo")
  tab.click("Almanac")
  for (entry, reason) in [
    ("2027-03-02", "That day hasn't come yet. Today is 2027-03-01."),
    ("2026-12-31", "The daily islands begin on 2027-01-01."),
    ("2027-02-30", "There's no such date."),
    ("0", "Drifting islands are numbered from 1 to 99999."),
    ("100000", "Drifting islands are numbered from 1 to 99999."),
    ("reeds", "Enter a date like 2027-03-01, or a number from 1 to 99999."),
    ("", "Enter a date like 2027-03-01, or a number from 1 to 99999."),
  ] {
    tab.type("Go to a date or a number", entry)
    tab.press("enter")
    expect shown(tab, "#refusal") == reason
  }

  tab.press("backspace")
  tab.press("escape")
  expect tab.count(css("dialog")) == 0 and slots(tab) == "MO"
  expect shown(tab, "hgroup p") == "Island of 2027-03-01" and tab.stored(:local, "almanac") is none
}

test "the field's reason and its mark go as soon as the entry changes" {
  tab = open_tab("/")
  field = "Go to a date or a number"
  go_to(tab, "0")
  expect shown(tab, "#refusal") == "Drifting islands are numbered from 1 to 99999."
  expect tab.attribute(field, "aria-invalid") == "true"
  tab.press("7")
  expect tab.value(field) == "07" and shown(tab, "#refusal") == ""
  expect tab.attribute(field, "aria-invalid") == "false"
  tab.press("enter")
  expect shown(tab, "hgroup p") == "Drifting island 7"
}

test "the rows are in order, and lead to their islands" {
  tab = open_tab("/")
  for entry in ["42", "2027-02-28", "7", "2027-03-01"] {
    go_to(tab, entry)
    play(tab, "fizzy")
  }

  go_to(tab, "9")
  tab.click("Almanac")
  expect shown(tab, ".row-link")
    == "Island of 2027-03-01|Island of 2027-02-28|Drifting island 7|Drifting island 42"
  tab.click("Drifting island 7")
  expect layers_of(tab) == "ROANS AIRED FIZZY" and tab.count(css("dialog")) == 0
}

const thirty_weeks = "SPREE PANTS OPERA PAPAW IRATE HARES GEESE UNIFY LOSER WIPER ABUSE PINUP ARENA HATER SPADE ALTOS KARMA STASH EERIE YEAST HYENA TAPIR CHASE AGAPE AUTOS ELECT LAGER AORTA ABORT BANAL ATRIA TRUER CABLE"

// The 59 days before today, each with a feather, and 941 drifting islands, all of 30 weeks.
fn large_save() -> AlmanacSave {
  days = Date { year: 2027, month: 1, day: 1 }.through(Date { year: 2027, month: 2, day: 28 })
  titles =
    days.map(day => "Island of {day}") + List.filled_by(941, at => "Drifting island {99_999 - at}")
  islands = Map.of(titles, title => {
    latest = saved_game(title, thirty_weeks, hinted_weeks: [1, 2])
    (title, SavedTries { latest, earned_feather: title.starts_with("Island") })
  })

  AlmanacSave { islands, best: 30 }
}

// A test's clock is simulated, so the speed at this size is measured by hand.
test "a thousand islands are kept, and the almanac still fits a phone" {
  set_time_limit(120s)
  tab = open_almanac_save(large_save())
  tab.resize(375, 667)
  play(tab, "mocha")
  tab.click("Almanac")
  expect shown(tab, ".streaks dd") == "59|59"
  expect tab.texts(css(".row-link"))[..2] == ["Island of 2027-03-01", "Island of 2027-02-28"]
  for step in ["opened", "refused", "scrolled"] {
    if step == "refused" { tab.click("Go") }
    if step == "scrolled" {
      for _ in 0..3 { tab.scroll_by(css(".islands"), 0.0, 200_000.0) }
    }

    for target in ["Go to a date or a number", "Go", "Back to the lake", css("dialog")] {
      expect is_in_view(tab.bounding_box(target), 375, 667)
    }

    expect not tab.overflows_horizontally(css("html, dialog, .islands"))
  }

  tab.click("Drifting island 99999")
  expect layers_of(tab) == "ATRIA TRUER CABLE" and shown(tab, ".scores dd") == "30|30|1"
}
