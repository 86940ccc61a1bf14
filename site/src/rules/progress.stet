// All that the browser keeps, and the moves that change it.
import json { Json }
import ./game { Game, is_legal }
import ./island { raft_of }
import ./words { Word }

// Other files can't write these fields, so a score changes only by the functions here.
pub type Progress {
  current: Game? = none,
  pub readonly best: Int = 0,
  pub readonly best_unaided: Int = 0,
}
  // No move forgets that an island has had a hint.
  claim every pub method {
    every title: Text {
      if (old self).has_had_hint(title) { @has_had_hint(title) }
    }
  }
  // No move on such an island changes "Best unaided".
  claim every pub method {
    @best_unaided == old @best_unaided
      or (@current is some(game) and not @has_had_hint(game.title))
  }

pub Progress is Json

pub fn Progress.new() -> Progress { Progress {} }

// Whether a hint has been asked for on the island with this title.
spec fn Progress.has_had_hint(self, title: Str) -> Bool {
  @current is some(game) and game.title == title and not game.hinted_weeks.is_empty()
}

// The game to play: the saved one whenever that's legal.
pub fn Progress.resumed(self, fallback: Game, listed: [Word]) -> Game {
  claim result
    == if @current is some(kept) and is_legal(kept.laid, listed) { kept } else { fallback }

  if @current is some(kept) and kept.replay(listed) is not none { return kept }
  fallback
}

// `seen` is the game on the player's screen, and is the only one that they've chosen to leave.
pub fn Progress.begin(edit self, seen: Game, opening: Game, listed: [Word]) -> Bool {
  claim result == ((old self).resumed(seen, listed).laid == seen.laid)
  claim if result { @current == opening } else { identical(self, old self) }
  claim @best == old @best and @best_unaided == old @best_unaided

  if @resumed(seen, listed).laid != seen.laid { return false }
  @current = opening
  true
}

spec fn score_of(laid: [Word]) -> Int {
  require laid.size >= 3

  laid.size - 3 - (if raft_of(laid).is_dry() { 0 } else { 1 })
}

// If another tab has laid a word since the game was `seen`, or left the island, the forecast that
// the player went by no longer holds, and the word isn't laid.
pub fn Progress.lay(edit self, seen: Game, word: Word, listed: [Word]) -> Bool {
  spec before = (old self).resumed(seen, listed)
  spec laid = before.laid + [word]
  claim result == (before.laid == seen.laid and is_legal(laid, listed))
  claim if not result { identical(self, old self) }
  claim if result {
    @current is some(after)
      and after.laid == laid
      and after.title == before.title
      and after.hinted_weeks == before.hinted_weeks
  }

  claim if result { @best == max(old @best, score_of(laid)) }
  claim if result and before.hinted_weeks.is_empty() {
    @best_unaided == max(old @best_unaided, score_of(laid))
  }

  // However long ago a hint was given, no week after it counts as unaided.
  claim if not before.hinted_weeks.is_empty() { @best_unaided == old @best_unaided }

  var next = @resumed(seen, listed)
  if next.laid != seen.laid { return false }
  next.laid.push(word)
  score = next.replay(listed)?.dry_weeks else return false
  @best = max(@best, score)
  if next.hinted_weeks.is_empty() { @best_unaided = max(@best_unaided, score) }
  @current = next
  true
}

// Asking again in the same week isn't counted twice. As with a word, nothing happens if the island
// is no longer the one that was `seen`.
pub fn Progress.note_hint(edit self, seen: Game, listed: [Word]) {
  spec before = (old self).resumed(seen, listed)
  spec is_new = before.laid == seen.laid and not before.hinted_weeks.has(before.week())
  claim if not is_new { identical(self, old self) }
  claim if is_new {
    @current is some(after)
      and after.laid == before.laid
      and after.title == before.title
      and after.hinted_weeks == before.hinted_weeks + [before.week()]
      and @has_had_hint(before.title)
  }

  claim @best == old @best and @best_unaided == old @best_unaided

  var next = @resumed(seen, listed)
  if next.laid != seen.laid or next.is_hinted() { return }
  next.hinted_weeks.push(next.week())
  @current = next
}
