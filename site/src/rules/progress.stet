// All that the browser keeps, and the moves that change it.
import json { Json }
import time { Date }
import ./game { Game, is_legal }
import ./island { Island, layer_count, raft_of }
import ./place { Place }
import ./words { Word }

// These are parts, and not modules, since they need the private fields of Progress.
part progress_saves, progress_specs

pub const feather_weeks = 10

// An island's games. `earlier` has those that were left by starting again, oldest first.
pub data Tries { earlier: List<Game> = [], latest: Game, earned_feather: Bool = false }
pub Tries is Json

pub fn Tries.count(self) -> Int { @earlier.size + 1 }

pub fn Tries.all(self) -> List<Game> { @earlier + [@latest] }

pub fn Tries.first(self) -> Game {
  claim result == if @earlier.is_empty() { @latest } else { @earlier[0] }

  @earlier.first() else @latest
}

// Other modules can't write these fields, so a score changes only by the moves here.
pub type Progress {
  // An island is known by its title.
  pub readonly islands: Map<Text, Tries> = Map(),
  // The island of the newest move or choice, and the player's date then.
  last: Text? = none,
  last_day: Date? = none,
  pub readonly best: Int = 0,
  pub readonly best_unaided: Int = 0,
  // The titles of the islands that had a hint in a game before their latest.
  pub readonly hinted_earlier: List<Text> = [],
}
  claim every title, tries in @islands { tries.latest.title == title }
  // No move forgets that an island has had a hint.
  claim every pub method {
    every title: Text {
      if (old self).has_had_hint(title) { @has_had_hint(title) }
    }
  }
  // No move on such an island changes "Best unaided".
  claim every pub method {
    @best_unaided == old @best_unaided or (@last is some(title) and not @has_had_hint(title))
  }
  // No move changes anything of an island but the one that it leaves the player on.
  claim every pub method {
    every title: Text { @last == title or @has_same_island(old self, title) }
  }
  // No move changes a try that was left by starting again.
  claim every pub method {
    every title: Text {
      every index, game in (old self).earlier_tries(title) {
        @earlier_tries(title).get(index) == game
      }
    }
  }

// The old save's `current` is read by OldSave.
pub Progress is Json { removed = ["current"] }

// Questions

// The game to play on the island of `fallback`: its latest try, whenever that's legal.
pub fn Progress.resumed(self, fallback: Game, listed: [Word]) -> Game {
  claim result
    == if @islands.get(fallback.title) is some(tries) and is_legal(tries.latest.laid, listed) {
      tries.latest
    } else {
      fallback
    }

  if @islands.get(fallback.title) is some(tries) and tries.latest.replay(listed) is not none {
    return tries.latest
  }

  fallback
}

// How the island with this title opens. If the title is no place's, only its games can say.
pub fn Progress.opening_of(self, title: Str, listed: [Word]) -> Game? {
  claim if result is some(opening) {
    opening.title == title and opening.laid.size == 3 and opening.hinted_weeks.is_empty()
  }

  if Place.titled(title) is some(place) { return place.opening(listed) }
  games = (try @islands.get(title)).all()
  legal = try games.first_where(game => game.replay(listed) is not none)
  Game { title, laid: legal.laid[..layer_count] }
}

pub fn Progress.try_number(self, title: Str) -> Int {
  claim result == @earlier_tries(title).size + 1

  @islands.get(title)?.count() else 1
}

// A feather is set aside along with the game that earned it.
pub fn Progress.has_feather(self, title: Str, listed: [Word]) -> Bool {
  claim result
    == (@islands.get(title) is some(tries)
      and tries.earned_feather
      and is_legal(tries.first().laid, listed))

  tries = @islands.get(title) else return false
  tries.earned_feather and tries.first().replay(listed) is not none
}

// How many more dry weeks would earn a feather, if one can be earned. `home` is the latest try.
pub fn Progress.weeks_to_feather(self, title: Str, home: Island, today: Date) -> Int? {
  spec can_earn = @is_feather_try(title, today) and home.raft.is_dry() and home.dry_weeks < 10
  claim result == if can_earn { some(10 - home.dry_weeks) } else { none }

  if title != Place.daily(today).title() or @try_number(title) > 1 { return none }
  if not home.raft.is_dry() or home.dry_weeks >= feather_weeks { return none }
  feather_weeks - home.dry_weeks
}

// The island that the page loads on.
pub fn Progress.first_title(self, today: Date) -> Text {
  claim result
    == if @last_day == today and @last is some(title) { title } else { "Island of {today}" }

  if @last_day == today and @last is some(title) { return title }
  Place.daily(today).title()
}

// Moves

pub fn Progress.visit(edit self, title: Str, today: Date) {
  claim identical(self, Progress { ..old self, last: title, last_day: today })

  @last = title
  @last_day = today
}

// `seen` is the game on the player's screen, and is the only one that they've chosen to leave.
pub fn Progress.start_again(
  edit self,
  seen: Game,
  opening: Game,
  today: Date,
  listed: [Word],
) -> Bool {
  require opening.title == seen.title
  spec before = (old self).resumed(seen, listed)
  claim result == (before.laid == seen.laid and seen.laid.size > 3)
  claim if not result { identical(self, old self) }
  claim if result {
    @islands.get(seen.title) is some(after)
      and after.latest == opening
      and after.earned_feather == (old self).keeps_feather(before)
      and after.earlier == (old self).earlier_tries(seen.title) + [before]
      and @was_last_on(seen.title, today)
  }

  claim if result {
    @hinted_earlier.has(seen.title)
      == ((old self).has_had_hint(seen.title) or not before.hinted_weeks.is_empty())
  }

  claim @best == old @best and @best_unaided == old @best_unaided
  claim @keeps_first_tries(old self, listed)

  left = @resumed(seen, listed)
  if left.laid != seen.laid or not left.has_begun() { return false }
  @set_aside_for(left)
  @save_latest(opening)
  remember_hints(edit @hinted_earlier, left)
  @islands[seen.title].earlier.push(left)
  @visit(seen.title, today)
  true
}

// If another tab has laid a word since the game was `seen`, or started again, the forecast that the
// player went by no longer holds, and the word isn't laid.
pub fn Progress.lay(edit self, seen: Game, word: Word, today: Date, listed: [Word]) -> Bool {
  spec before = (old self).resumed(seen, listed)
  spec laid = before.laid + [word]
  claim result == (before.laid == seen.laid and is_legal(laid, listed))
  claim if not result { identical(self, old self) }
  claim if result {
    @islands.get(seen.title) is some(after)
      and after.latest.laid == laid
      and after.latest.hinted_weeks == before.hinted_weeks
      and @goes_on_from(old self, before)
      and @was_last_on(seen.title, today)
  }

  claim if result { @best == max(old @best, score_of(laid)) }
  spec is_aided = not before.hinted_weeks.is_empty() or (old self).has_had_hint(before.title)
  claim if result and not is_aided { @best_unaided == max(old @best_unaided, score_of(laid)) }

  // However long ago a hint was given, no week after it counts as unaided.
  claim if is_aided { @best_unaided == old @best_unaided }

  spec is_tenth_dry_week = laid.size == 13 and raft_of(laid).is_dry()
  claim if result {
    @islands[seen.title].earned_feather
      == ((old self).keeps_feather(before)
        or (is_tenth_dry_week and (old self).is_feather_try(seen.title, today)))
  }

  claim @keeps_first_tries(old self, listed)

  from = @resumed(seen, listed)
  if from.laid != seen.laid { return false }
  next = Game { ..from, laid: from.laid + [word], hint_letters: none }
  score = next.replay(listed)?.dry_weeks else return false
  @set_aside_for(from)
  @save_latest(next)

  // An eleventh word that floods leaves the score at ten too.
  is_tenth = from.week() == feather_weeks and score == feather_weeks
  if is_tenth and seen.title == Place.daily(today).title() and @try_number(seen.title) == 1 {
    @islands[seen.title].earned_feather = true
  }

  @visit(seen.title, today)
  @best = max(@best, score)
  if from.hinted_weeks.is_empty() and not @hinted_earlier.has(seen.title) {
    @best_unaided = max(@best_unaided, score)
  }

  true
}

// Asking again in the same week isn't counted twice, but its letters replace the last ones. As with
// a word, nothing happens if the island is no longer as it was `seen`, or has flooded.
pub fn Progress.note_hint(edit self, seen: Game, typed: Str, today: Date, listed: [Word]) -> Bool {
  spec before = (old self).resumed(seen, listed)
  spec is_asked =
    before.laid == seen.laid and is_legal(seen.laid, listed) and raft_of(seen.laid).is_dry()
  spec is_new = not before.hinted_weeks.has(before.week())
  claim result == is_asked
  claim if is_asked { @was_last_on(seen.title, today) } else { identical(self, old self) }
  claim if is_asked {
    @islands.get(seen.title) is some(after)
      and after.latest.laid == before.laid
      and after.latest.hinted_weeks
        == if is_new { before.hinted_weeks + [before.week()] } else { before.hinted_weeks }
      and (after.latest.hint_letters else "") == typed
      and after.earned_feather == (old self).keeps_feather(before)
      and @has_had_hint(before.title)
      and @goes_on_from(old self, before)
  }

  // The layers, the buoyancies and the huts all come from the words.
  claim @resumed(seen, listed).laid == before.laid
  claim @best == old @best and @best_unaided == old @best_unaided
  claim @keeps_first_tries(old self, listed)

  from = @resumed(seen, listed)
  if from.laid != seen.laid or from.replay(listed)?.raft.is_dry() != true { return false }
  @visit(seen.title, today)
  var next = Game { ..from, hint_letters: if typed.is_empty() { none } else { typed } }
  if not from.is_hinted() { next.hinted_weeks.push(from.week()) }
  @set_aside_for(from)
  @save_latest(next)
  true
}

// A game's hints outlast it, whether the player starts again or it's set aside as illegal.
fn remember_hints(edit hinted_earlier: List<Text>, left: Game) {
  if not left.hinted_weeks.is_empty() and not hinted_earlier.has(left.title) {
    hinted_earlier.push(left.title)
  }
}

// If `playing` isn't its island's latest try, it stands in for one that isn't legal. That try's
// hints still count once it's set aside, and if it was the first, its feather goes.
fn Progress.set_aside_for(edit self, playing: Game) {
  if edit @islands.get(playing.title) is some(tries) and tries.latest != playing {
    remember_hints(edit @hinted_earlier, tries.latest)
    if tries.earlier.is_empty() { tries.earned_feather = false }
  }
}

fn Progress.save_latest(edit self, game: Game) {
  @islands.get_or_insert(game.title, Tries { latest: game }).latest = game
}
