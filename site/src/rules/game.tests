import ./words { listed }

test "a seed always opens the same playable island" (seed: u32) {
  set_time_limit(120s)
  opened = Game.open("Test", seed, listed)
  expect opened == Game.open("Test", seed, listed)
  home = opened.replay(listed) else panic("the opening is illegal")
  expect columns.count(column => home.raft.upright(column).lifting_letters().is_empty()) <= 2
}

// The first draw for each of these has three columns that no letter can lift.
test "a poor opening is drawn again" {
  for seed in [3288, 3512, 4345] {
    home = Game.open("Test", seed, listed).replay(listed) else panic("the opening is illegal")
    expect columns.count(column => home.raft.upright(column).lifting_letters().is_empty()) <= 2
  }
}

// A day can't change its middle word, so a word with no playable opening would hang the page.
test "the search for an opening ends, whichever word is in the middle" {
  set_time_limit(120s)
  for middle in listed {
    var rng = random.new(0)
    expect opening_around(middle, edit rng, listed)[1] == middle
  }
}

// The bottom layer rots at the first move, so it's the top two that make the puzzle.
test "no two days in a year and a month have the same puzzle" {
  set_time_limit(120s)
  days = Date { year: 2027, month: 1, day: 1 }.through(Date { year: 2028, month: 1, day: 31 })
  puzzles = days.map(day => Game.daily("", day, listed).laid[1..].join(" "))
  expect Set.of(puzzles).size == 396
}

test "a save that breaks the rules isn't replayed" {
  expect Game { title: "", laid: ["ETHER", "TENSE"] }.replay(listed) is none
  expect Game { title: "", laid: ["ETHER", "TENSE", "ABOUT", "ETHER"] }.replay(listed) is none
  expect Game { title: "", laid: ["ETHER", "TENSE", "ABOUT", "ZZZZZ"] }.replay(listed) is none
  expect Game { title: "", laid: ["ETHER", "ZZZZZ", "ABOUT"] }.replay(listed) is none
}

test "a flooded game is replayed, but not one that goes on after the flood" {
  var played = Game {
    title: "",
    laid: ["ETHER", "TENSE", "ABOUT", "FIZZY", "DIZZY", "FUZZY", "JAZZY", "TIZZY", "PIZZA"],
  }

  expect played.replay(listed)?.dry_weeks == 5
  expect played.weeks().map(week => week.raft.is_dry()) == [true, true, true, true, true, false]
  played.laid.push("REEDS")
  expect played.replay(listed) is none
}
