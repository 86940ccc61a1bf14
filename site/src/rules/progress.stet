// All that the browser keeps, and the moves that change it.
import json { Json }
import ./game { Game, is_legal }
import ./island { raft_of }
import ./words { Word }

// Other files can't write these fields, so a score changes only by the functions here.
pub type Progress {
  current: Game? = none,
  pub readonly best: Int = 0,
  pub readonly best_unaided: Int = 0,
  // The titles of the islands that had a hint in a game before `current`.
  pub readonly hinted_earlier: List<Text> = [],
}
  // No move forgets that an island has had a hint.
  claim every pub method {
    every title: Text {
      if (old self).has_had_hint(title) { @has_had_hint(title) }
    }
  }
  // No move on such an island changes "Best unaided".
  claim every pub method {
    @best_unaided == old @best_unaided or (@current is some(game) and not @has_had_hint(game.title))
  }

pub Progress is Json

pub fn Progress.new() -> Progress { Progress {} }

// Whether a hint has been asked for on the island with this title.
spec fn Progress.has_had_hint(self, title: Str) -> Bool {
  @hinted_earlier.has(title)
    or (@current is some(game) and game.title == title and not game.hinted_weeks.is_empty())
}

// The islands with hints on an earlier try are now just those that had had any hint in `was`.
spec fn Progress.starts_after(self, was: Progress) -> Bool {
  every title: Text { @hinted_earlier.has(title) == was.has_had_hint(title) }
}

// A move in `game` goes on with the same try, unless that game stood in for the saved one.
spec fn Progress.goes_on_from(self, was: Progress, game: Game) -> Bool {
  if was.current == game { @hinted_earlier == was.hinted_earlier } else { @starts_after(was) }
}

// A game's hints outlast it, whether the player leaves it or it's set aside as illegal.
fn Progress.leave_game(edit self) {
  left = @current.take() else return
  if not left.hinted_weeks.is_empty() and not @hinted_earlier.has(left.title) {
    @hinted_earlier.push(left.title)
  }
}

// The game to play: the saved one whenever that's legal.
pub fn Progress.resumed(self, fallback: Game, listed: [Word]) -> Game {
  claim result
    == if @current is some(kept) and is_legal(kept.laid, listed) { kept } else { fallback }

  if @current is some(kept) and kept.replay(listed) is not none { return kept }
  fallback
}

// `seen` is the game on the player's screen, and is the only one that they've chosen to leave.
pub fn Progress.begin(edit self, seen: Game, opening: Game, listed: [Word]) -> Bool {
  claim result == ((old self).resumed(seen, listed).laid == seen.laid)
  claim if result { @current == opening } else { identical(self, old self) }
  claim if result { @starts_after(old self) }
  claim @best == old @best and @best_unaided == old @best_unaided

  if @resumed(seen, listed).laid != seen.laid { return false }
  @leave_game()
  @current = opening
  true
}

spec fn score_of(laid: [Word]) -> Int {
  require laid.size >= 3

  laid.size - 3 - (if raft_of(laid).is_dry() { 0 } else { 1 })
}

// If another tab has laid a word since the game was `seen`, or left the island, the forecast that
// the player went by no longer holds, and the word isn't laid.
pub fn Progress.lay(edit self, seen: Game, word: Word, listed: [Word]) -> Bool {
  spec before = (old self).resumed(seen, listed)
  spec laid = before.laid + [word]
  claim result == (before.laid == seen.laid and is_legal(laid, listed))
  claim if not result { identical(self, old self) }
  claim if result {
    @current is some(after)
      and after.laid == laid
      and after.title == before.title
      and after.hinted_weeks == before.hinted_weeks
      and @goes_on_from(old self, before)
  }

  claim if result { @best == max(old @best, score_of(laid)) }
  spec is_aided = not before.hinted_weeks.is_empty() or (old self).has_had_hint(before.title)
  claim if result and not is_aided { @best_unaided == max(old @best_unaided, score_of(laid)) }

  // However long ago a hint was given, no week after it counts as unaided.
  claim if is_aided { @best_unaided == old @best_unaided }

  var next = @resumed(seen, listed)
  if next.laid != seen.laid { return false }
  is_fallback = @current != next
  next.laid.push(word)
  score = next.replay(listed)?.dry_weeks else return false
  if is_fallback { @leave_game() }
  @best = max(@best, score)
  if next.hinted_weeks.is_empty() and not @hinted_earlier.has(next.title) {
    @best_unaided = max(@best_unaided, score)
  }

  @current = next
  true
}

// Asking again in the same week isn't counted twice. As with a word, nothing happens if the island
// is no longer the one that was `seen`.
pub fn Progress.note_hint(edit self, seen: Game, listed: [Word]) {
  spec before = (old self).resumed(seen, listed)
  spec is_new = before.laid == seen.laid and not before.hinted_weeks.has(before.week())
  claim if not is_new { identical(self, old self) }
  claim if is_new {
    @current is some(after)
      and after.laid == before.laid
      and after.title == before.title
      and after.hinted_weeks == before.hinted_weeks + [before.week()]
      and @has_had_hint(before.title)
      and @goes_on_from(old self, before)
  }

  claim @best == old @best and @best_unaided == old @best_unaided

  var next = @resumed(seen, listed)
  if next.laid != seen.laid or next.is_hinted() { return }
  if @current != next { @leave_game() }
  next.hinted_weeks.push(next.week())
  @current = next
}
