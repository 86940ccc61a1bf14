import ./words { listed }

fn sample() -> Island {
  Island.start(["ABOUT", "TENSE", "ETHER"]) else panic("a repeated layer")
}

test "a new layer pushes out the oldest, and the columns are read downward" {
  var island = sample()
  island.lay("CABBY", listed)
  expect island.raft.layers == ["CABBY", "ABOUT", "TENSE"]
  expect columns.map(column => island.raft.upright(column).text()).join(" ")
    == "CAT ABE BON BUS YTE"
  expect island.raft.floor == [8, 5, 5, 8, 5]
  expect island.raft.huts == [1, 2, 4]
  expect island.dry_weeks == 1
}

test "a word can't return, even after it has rotted" {
  var island = sample()
  island.lay("CABBY", listed)
  expect island.lay("CABBY", listed) fails Refusal.used
  expect island.lay("ETHER", listed) fails Refusal.used
  expect island.lay("ZZZZZ", listed) fails Refusal.unlisted
  expect Island.start(["ABOUT", "TENSE", "ABOUT"]) is none
}

test "the week that floods a hut doesn't score, and is the last" {
  var island = sample()
  doomed: List<Word> = ["FIZZY", "DIZZY", "FUZZY", "JAZZY", "TIZZY", "PIZZA"]
  for word in doomed { island.lay(word, listed) }
  expect not island.raft.is_dry() and island.dry_weeks == 5
  expect island.lay("REEDS", listed) fails Refusal.flooded
}

test "a column can go under while nobody lives on it" {
  raft = Raft { ..sample().raft, floor: [4, 0, 4, 4, 4] }
  expect raft.is_dry()
  expect not Raft { ..raft, huts: [1, 2, 4] }.is_dry()
}
