// Which column is in most danger, and which words would help a column.
import ./floor { Column, columns, full_buoyancy, sag }
import ./island { Island, Raft }
import ./words { Word, letters, word_size }

pub data Hint { word: Word, column: Column }

// The column is about to go under, and a hut stands on it or could slide onto it.
fn is_critical(raft: Raft, column: Column) -> Bool {
  raft.floor[column] <= sag and raft.huts.any(hut => (hut - column).abs() <= 1)
}

pub proof fn critical_columns_decide_floods(raft: Raft, word: Word) {
  claim raft.after(word).is_dry() == every column: Column {
    if is_critical(raft, column) { raft.after(word).upright(column).is_word() }
  }
}

// The lower this is, the greater the danger. A hut breaks a tie between two columns.
fn safety(raft: Raft, column: Column) -> (Bool, Int, Bool) {
  (not is_critical(raft, column), raft.floor[column], not raft.huts.has(column))
}

// Column `a` is the only one of the two that's critical. Or else it's lower than `b`, or is as low
// and is the only one with a hut.
spec fn is_worse(raft: Raft, a: Column, b: Column) -> Bool {
  if is_critical(raft, a) != is_critical(raft, b) { return is_critical(raft, a) }
  raft.floor[a] < raft.floor[b]
    or (raft.floor[a] == raft.floor[b] and raft.huts.has(a) and not raft.huts.has(b))
}

pub fn most_endangered(raft: Raft) -> Column {
  claim every other: Column { not is_worse(raft, other, result) }
  claim every other: Column {
    if other < result { is_worse(raft, result, other) }
  }

  columns.min_by(column => safety(raft, column)) else panic("a raft has columns")
}

spec fn is_answer(island: Island, word: Word, column: Column) -> Bool {
  not island.used.has(word) and island.raft.after(word).upright(column).is_word()
}

// How many three-letter words the unused words of `choices` could make of this column.
pub fn word_count(island: Island, column: Column, choices: [Word]) -> Int {
  claim result == letters.count(letter => any word in choices {
    word[column] == letter and is_answer(island, word, column)
  })

  // Nobody hunts for a word that isn't there, or gives up on a column that can be lifted.
  claim (result == 0) == not any word in choices { is_answer(island, word, column) }

  letters.count(letter => {
    island.raft.upright(column).under(letter).is_word()
      and choices.any(word => word[column] == letter and not island.used.has(word))
  })
}

// `word` lifts the most endangered column if any unused word would, and floods a hut only if every
// unused word would.
spec fn is_sound(island: Island, word: Word, listed: [Word]) -> Bool {
  worst = most_endangered(island.raft)
  (is_answer(island, word, worst) or not any other in listed { is_answer(island, other, worst) })
    and (island.raft.after(word).is_dry() or every other in listed {
      island.used.has(other) or not island.raft.after(other).is_dry()
    })
}

// The hint for a player who has `typed` these letters. It finishes their word, unless that would
// pass over the most endangered column, or flood a hut, when another word wouldn't.
pub fn advise(island: Island, typed: Str, listed: [Word]) -> Hint? {
  spec begun = listed.filter(word => word.starts_with(typed))
  spec can_finish = 1 <= typed.size <= 4 and any word in begun {
    is_sound(island, word, listed) and any column: Column { is_answer(island, word, column) }
  }

  claim result == if can_finish { find(island, begun) } else { find(island, listed) }
  claim if can_finish { result is some(hint) and hint.word.starts_with(typed) }

  // No letters cost the player a hint, or get them one that neglects a column or a hut.
  claim (result is none) == not any column: Column {
    any word in listed { is_answer(island, word, column) }
  }

  claim if result is some(hint) {
    listed.has(hint.word)
      and is_answer(island, hint.word, hint.column)
      and is_sound(island, hint.word, listed)
  }

  // The line says that no word lifts the most endangered column only if that's so.
  spec worst = most_endangered(island.raft)
  claim if result is some(hint) and hint.column != worst {
    not any word in listed { is_answer(island, word, worst) }
  }

  usual = try find(island, listed)
  if typed.is_empty() or typed.size >= word_size { return usual }
  finished = find(island, listed.filter(word => word.starts_with(typed))) else return usual
  first = most_endangered(island.raft)
  if usual.column == first and finished.column != first { return usual }
  if island.raft.after(usual.word).is_dry() and not island.raft.after(finished.word).is_dry() {
    return usual
  }

  finished
}

// Names a word of `choices` for the most endangered column. If that has none, it goes on to the
// other columns in order of danger.
fn find(island: Island, choices: [Word]) -> Hint? {
  spec worst = most_endangered(island.raft)
  claim if (any word in choices { is_answer(island, word, worst) }) {
    result is some(hint) and hint.column == worst
  }

  claim if result is some(hint) {
    choices.has(hint.word) and is_answer(island, hint.word, hint.column)
  }

  // If any column can be lifted, there's a hint, and no column in more danger was passed over.
  claim every column: Column {
    if (any word in choices { is_answer(island, word, column) }) {
      result is some(hint) and not is_worse(island.raft, column, hint.column)
    }
  }

  // A hint floods a hut only if every unused word would.
  claim if result is some(hint) and not island.raft.after(hint.word).is_dry() {
    every other in choices {
      island.used.has(other) or not island.raft.after(other).is_dry()
    }
  }

  // If `worst` is critical, only its answers can keep everyone dry. If it isn't, every word does.
  prove every word in choices {
    if is_critical(island.raft, worst) {
      if island.raft.after(word).is_dry() { island.raft.after(word).upright(worst).is_word() }
    } else {
      island.raft.after(word).is_dry()
    }
  } by {
    critical_columns_decide_floods(island.raft, word)
  }

  for column in by_danger(island.raft) {
    if best_word(island, choices, column) is some(word) { return Hint { word, column } }
  }

  none
}

fn by_danger(raft: Raft) -> List<Column> {
  claim result.first() == most_endangered(raft)
  claim every column: Column { result.has(column) }
  claim every later in 0..result.size {
    every earlier in 0..later { not is_worse(raft, result[later], result[earlier]) }
  }

  columns.sorted_by(column => safety(raft, column))
}

fn best_word(island: Island, choices: [Word], column: Column) -> Word? {
  claim (result is none) == not any word in choices { is_answer(island, word, column) }
  claim if result is some(word) { choices.has(word) and is_answer(island, word, column) }
  claim if result is some(word) and not island.raft.after(word).is_dry() {
    not any other in choices {
      is_answer(island, other, column) and island.raft.after(other).is_dry()
    }
  }

  answers =
    choices.filter(word => supports(island.raft, word, column) and not island.used.has(word))
  safest(island.raft, answers)
}

fn safest(raft: Raft, answers: [Word]) -> Word? {
  claim (result is none) == answers.is_empty()
  claim if result is some(word) { answers.has(word) }
  claim if result is some(word) and not raft.after(word).is_dry() {
    every other in answers { not raft.after(other).is_dry() }
  }

  safe = answers.filter(word => raft.after(word).is_dry())
  if safe.is_empty() { return answers.min_by(word => worry(raft.after(word))) }
  safe.min_by(word => worry(raft.after(word)))
}

fn supports(raft: Raft, word: Word, column: Column) -> Bool {
  claim result == raft.after(word).upright(column).is_word()

  raft.upright(column).under(word[column]).is_word()
}

// A rough measure for choosing between answers. One very soggy column is worse than several damp
// ones, and a column that no letter can lift next week is as good as lower already.
fn worry(raft: Raft) -> Int {
  columns.sum(column => {
    is_stuck = raft.upright(column).lifting_letters().is_empty()
    (full_buoyancy - raft.floor[column] + (if is_stuck { 2 } else { 0 })).pow(2)
  })
}
