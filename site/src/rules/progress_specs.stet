// The words that the claims in progress.stet are written in. They check its code, so they're kept
// apart from it, however alike they look.
part of progress

// Whether a hint has been asked for on the island with this title.
spec fn Progress.has_had_hint(self, title: Str) -> Bool {
  @hinted_earlier.has(title)
    or (@islands.get(title) is some(tries) and not tries.latest.hinted_weeks.is_empty())
}

spec fn Progress.has_same_island(self, was: Progress, title: Str) -> Bool {
  @islands.get(title) == was.islands.get(title)
    and @hinted_earlier.has(title) == was.hinted_earlier.has(title)
}

// The island is marked as having had hints on an earlier try just if it had had any in `was`.
spec fn Progress.starts_after(self, was: Progress, title: Str) -> Bool {
  @hinted_earlier.has(title) == was.has_had_hint(title)
}

// A move in `game` goes on with the same try. If that stood in for the saved one, it begins now.
spec fn Progress.goes_on_from(self, was: Progress, game: Game) -> Bool {
  @earlier_tries(game.title) == was.earlier_tries(game.title)
    and if was.islands.get(game.title)?.latest == game {
      @hinted_earlier == was.hinted_earlier
    } else {
      @starts_after(was, game.title)
    }
}

spec fn Progress.earlier_tries(self, title: Str) -> [Game] {
  if @islands.get(title) is some(tries) { tries.earlier } else { [] }
}

// The island has a feather, and the game that earned it isn't about to be set aside for `game`.
spec fn Progress.keeps_feather(self, game: Game) -> Bool {
  @islands.get(game.title) is some(tries)
    and tries.earned_feather
    and (tries.latest == game or not tries.earlier.is_empty())
}

// Each first try that had been left or had flooded in `was` has the same words, hints and feather.
spec fn Progress.keeps_first_tries(self, was: Progress, listed: [Word]) -> Bool {
  every title, before in was.islands {
    laid = before.latest.laid
    if not before.earlier.is_empty() or (is_legal(laid, listed) and not raft_of(laid).is_dry()) {
      @islands.get(title) is some(after)
        and after.first() == before.first()
        and after.earned_feather == before.earned_feather
    }
  }
}

spec fn Progress.is_feather_try(self, title: Str, today: Date) -> Bool {
  title == "Island of {today}" and @earlier_tries(title).is_empty()
}

spec fn Progress.was_last_on(self, title: Str, day: Date) -> Bool {
  @last == title and @last_day == day
}

pub spec fn score_of(laid: [Word]) -> Int {
  require laid.size >= 3

  laid.size - 3 - (if raft_of(laid).is_dry() { 0 } else { 1 })
}
