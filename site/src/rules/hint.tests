import ./words { listed }

fn sample() -> Island {
  Island.start(["ABOUT", "TENSE", "ETHER"]) else panic("a repeated layer")
}

test "the lowest column is in most danger, then one with a hut, then the leftmost" {
  raft = sample().raft
  expect most_endangered(Raft { ..raft, floor: [3, 2, 3, 3, 3] }) == 1
  expect most_endangered(Raft { ..raft, floor: [3, 2, 2, 2, 2] }) == 2
}

test "a column that no hut can reach waits for one that would flood a hut" {
  raft = Raft { ..sample().raft, huts: [2, 3, 4] }
  expect most_endangered(Raft { ..raft, floor: [0, 8, 8, 8, 1] }) == 4
  expect most_endangered(Raft { ..raft, floor: [1, 1, 8, 8, 8] }) == 1
  expect most_endangered(Raft { ..raft, floor: [0, 8, 8, 8, 2] }) == 0
}

test "a hint passes over used words, and prefers a word that lifts more" {
  // ETHER would make EAT, but it's one of the layers.
  expect find(sample(), ["ETHER"]) is none
  expect find(sample(), ["FIZZY", "CAMPY", "ETHER"]) == Hint { word: "CAMPY", column: 0 }
}

test "a hint moves on to another column when the worst can't be helped" {
  expect find(sample(), ["ADDED"]) == Hint { word: "ADDED", column: 2 }
  expect find(sample(), []) is none
}

test "a hint keeps the huts dry, even if a word that floods one would leave less to worry about" {
  var island = sample()
  line: List<Word> = ["FAUNA", "PAPER", "PROMO", "STAIN", "MATCH"]
  for word in line { island.lay(word, listed) }
  (flooding, dry) = (island.raft.after("APNEA"), island.raft.after("BEECH"))
  expect not flooding.is_dry() and dry.is_dry() and worry(flooding) < worry(dry)
  expect find(island, ["APNEA", "BEECH"]) == Hint { word: "BEECH", column: 1 }
  expect find(island, ["APNEA"]) == Hint { word: "APNEA", column: 1 }
}

test "hints agree with laying every word in turn" (picks: [u16; 4], offset: u8) {
  var island = sample()
  for pick in picks {
    island.lay(listed[pick % listed.size], listed) catch _ { continue }
  }

  choices = List.filled_by(60, i => listed[i * 67 + offset])
  worst = most_endangered(island.raft)
  helped = columns.filter(column => choices.any(word => lifts(island, word, column)))
  hint = find(island, choices)
  expect (hint is none) == helped.is_empty()
  if hint is some(found) {
    expect lifts(island, found.word, found.column)
    expect (found.column == worst) == helped.has(worst)
    expect helped.all(column => island.raft.floor[found.column] <= island.raft.floor[column])
  }
}

fn lifts(take island: Island, word: Word, column: Column) -> Bool {
  island.lay(word, listed) catch _ { return false }
  island.raft.upright(column).is_word()
}

// The island of 2027-03-01, after these words.
fn first_of_march(line: Str) -> Island {
  var island = Island.start(["OVOID", "RASPS", "BLEAK"]) else panic("a repeated layer")
  for word in line.words() { island.lay(Word(word), listed) }
  island
}

test "one to four letters are finished, but none or five aren't" {
  island = first_of_march("")
  expect advise(island, each("FL", "FLO", "FLOR"), listed) == Hint { word: "FLORA", column: 0 }
  expect advise(island, "F", listed)?.word.starts_with("F") == true
  expect advise(island, each("", "FLORA", "QX"), listed) == Hint { word: "NACHO", column: 0 }
}

test "a word isn't finished if it passes over a worst column that another word lifts" {
  island = first_of_march("")
  expect find(island, ["EXCEL"]) == Hint { word: "EXCEL", column: 2 }
  expect advise(island, "EXC", listed) == Hint { word: "NACHO", column: 0 }
}

test "if no word lifts the worst column, a word is finished for any other" {
  island = first_of_march("FLOOD")
  expect advise(island, "", listed) == Hint { word: "GECKO", column: 2 }
  expect advise(island, "TIAR", listed) == Hint { word: "TIARA", column: 4 }
}

test "a word that floods a hut is finished only if every word would flood one" {
  // Columns 1 and 3 are both critical. ABHOR lifts the two, and ABACK and ACRID only the first.
  island = first_of_march("WIPER DROOL WROTE HASTE SPINS")
  expect advise(island, "ABA", ["ABACK", "ABHOR"]) == Hint { word: "ABHOR", column: 0 }
  expect advise(island, "ACR", ["ABACK", "ACRID"]) == Hint { word: "ACRID", column: 0 }
  expect advise(island, "ABA", ["ABACK", "ACRID"]) == Hint { word: "ABACK", column: 0 }
}
