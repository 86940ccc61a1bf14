import ./words { listed }

fn sample() -> Island {
  Island.start(["ABOUT", "TENSE", "ETHER"]) else panic("a repeated layer")
}

test "the lowest column is in most danger, then one with a hut, then the leftmost" {
  raft = sample().raft
  expect most_endangered(Raft { ..raft, floor: [3, 2, 3, 3, 3] }) == 1
  expect most_endangered(Raft { ..raft, floor: [3, 2, 2, 2, 2] }) == 2
}

test "a column that no hut can reach waits for one that would flood a hut" {
  raft = Raft { ..sample().raft, huts: [2, 3, 4] }
  expect most_endangered(Raft { ..raft, floor: [0, 8, 8, 8, 1] }) == 4
  expect most_endangered(Raft { ..raft, floor: [1, 1, 8, 8, 8] }) == 1
  expect most_endangered(Raft { ..raft, floor: [0, 8, 8, 8, 2] }) == 0
}

test "a hint passes over used words, and prefers a word that lifts more" {
  // ETHER would make EAT, but it's one of the layers.
  expect find(sample(), ["ETHER"]) is none
  expect find(sample(), ["FIZZY", "CAMPY", "ETHER"]) == Hint { word: "CAMPY", column: 0 }
}

test "a hint moves on to another column when the worst can't be helped" {
  expect find(sample(), ["ADDED"]) == Hint { word: "ADDED", column: 2 }
  expect find(sample(), []) is none
}

test "a hint keeps the huts dry, even if a word that floods one would leave less to worry about" {
  var island = sample()
  line: List<Word> = ["FAUNA", "PAPER", "PROMO", "STAIN", "MATCH"]
  for word in line { island.lay(word, listed) }
  (flooding, dry) = (island.raft.after("APNEA"), island.raft.after("BEECH"))
  expect not flooding.is_dry() and dry.is_dry() and worry(flooding) < worry(dry)
  expect find(island, ["APNEA", "BEECH"]) == Hint { word: "BEECH", column: 1 }
  expect find(island, ["APNEA"]) == Hint { word: "APNEA", column: 1 }
}

test "hints agree with laying every word in turn" (picks: [u16; 4], offset: u8) {
  var island = sample()
  for pick in picks {
    island.lay(listed[pick % listed.size], listed) catch _ { continue }
  }

  choices = List.filled_by(60, i => listed[i * 67 + offset])
  worst = most_endangered(island.raft)
  helped = columns.filter(column => choices.any(word => lifts(island, word, column)))
  hint = find(island, choices)
  expect (hint is none) == helped.is_empty()
  if hint is some(found) {
    expect lifts(island, found.word, found.column)
    expect (found.column == worst) == helped.has(worst)
    expect helped.all(column => island.raft.floor[found.column] <= island.raft.floor[column])
  }
}

fn lifts(take island: Island, word: Word, column: Column) -> Bool {
  island.lay(word, listed) catch _ { return false }
  island.raft.upright(column).is_word()
}
