// The almanac's row for each island, and the streaks that its feathers make.
import fields
import time { Date }
import ./game { Game, is_legal }
import ./island { Island, raft_of }
import ./place { Place }
import ./progress { Tries, score_of }
import ./words { Word }

pub type Fate = afloat | flooded | given_up

pub data FirstTry { weeks: Int, hints: Int, fate: Fate }

// `first_try` is none if that game was set aside. `feather` is the date that one was earned for.
pub data Row { title: Text, feather: Date?, first_try: FirstTry?, tries: Int, most_weeks: Int }
pub Row is fields.Fields

// Searching the whole list for each word of each game would take too long, so `known` has it as a
// set.
type Lexicon { listed: [Word], known: Set<Word> }
  claim every word: Word { @known.has(word) == @listed.has(word) }

fn Lexicon.replay(self, game: Game) -> Island? {
  claim (result is not none) == is_legal(game.laid, @listed)
  claim if result is some(home) {
    home.raft == raft_of(game.laid) and home.dry_weeks == score_of(game.laid)
  }

  if not game.laid.all(word => @known.has(word)) { return none }

  // Every word is listed, so the game's own can stand in for the list, and are quick to search.
  game.replay(game.laid)
}

// A legal game in which the player has laid a word.
spec fn counts(game: Game, listed: [Word]) -> Bool {
  game.laid.size > 3 and is_legal(game.laid, listed)
}

spec fn tells_first_try(told: FirstTry?, tries: Tries, listed: [Word]) -> Bool {
  game = tries.first()
  first = told else return not is_legal(game.laid, listed)
  is_legal(game.laid, listed)
    and first.weeks == score_of(game.laid)
    and first.hints == game.hinted_weeks.size
    and (first.fate == :flooded) == not raft_of(game.laid).is_dry()
    and (first.fate == :afloat) == (raft_of(game.laid).is_dry() and tries.earlier.is_empty())
}

spec fn tells_of(row: Row, tries: Tries, listed: [Word]) -> Bool {
  has_feather = tries.earned_feather and is_legal(tries.first().laid, listed)
  tells_first_try(row.first_try, tries, listed)
    and row.feather == (if has_feather { day_of(row.title) } else { none })
    and row.tries == tries.earlier.size + 1
    and is_most(row.most_weeks, tries.earlier + [tries.latest], listed)
}

spec fn is_most(weeks: Int, games: [Game], listed: [Word]) -> Bool {
  (any game in games { counts(game, listed) and score_of(game.laid) == weeks })
    and (every game in games { not counts(game, listed) or score_of(game.laid) <= weeks })
}

spec fn was_played(tries: Tries, listed: [Word]) -> Bool {
  any game in tries.earlier + [tries.latest] { counts(game, listed) }
}

fn first_try_of(tries: Tries, lexicon: Lexicon) -> FirstTry? {
  claim tells_first_try(result, tries, lexicon.listed)

  game = tries.first()
  home = try lexicon.replay(game)
  fate: Fate = if not home.raft.is_dry() {
    :flooded
  } else if tries.count() > 1 {
    :given_up
  } else {
    :afloat
  }

  FirstTry { weeks: home.dry_weeks, hints: game.hinted_weeks.size, fate }
}

fn most_weeks_in(games: [Game], lexicon: Lexicon) -> Int? {
  claim (result is none) == not any game in games { counts(game, lexicon.listed) }
  claim if result is some(weeks) { is_most(weeks, games, lexicon.listed) }

  games.filter(game => game.has_begun()).filter_map(game => lexicon.replay(game)?.dry_weeks).max()
}

fn row_of(title: Str, tries: Tries, lexicon: Lexicon) -> Row? {
  claim (result is not none) == was_played(tries, lexicon.listed)
  claim if result is some(row) { row.title == title and tells_of(row, tries, lexicon.listed) }

  most_weeks = try most_weeks_in(tries.all(), lexicon)
  first_try = first_try_of(tries, lexicon)
  feather = if tries.earned_feather and first_try is not none { day_of(title) } else { none }
  Row { title, feather, first_try, tries: tries.count(), most_weeks }
}

fn day_of(title: Str) -> Date? {
  claim if result is some(day) { title == "Island of {day}" }

  if Place.titled(title) is some(:daily(day)) { day } else { none }
}

fn rank(title: Str) -> (Int, Int) {
  match Place.titled(title) {
    some(:daily(day)) => (0, -day.day_number())
    some(:drifting(number)) => (1, number)
    none => (2, 0)
  }
}

pub fn rows(islands: Map<Text, Tries>, listed: [Word]) -> List<Row> {
  claim every title, tries in islands {
    was_played(tries, listed) == any row in result { row.title == title }
  }

  claim every row in result {
    islands.get(row.title) is some(tries) and tells_of(row, tries, listed)
  }

  lexicon = Lexicon { listed, known: Set.of(listed) }
  found = islands.filter_map((title, tries) => row_of(title, tries, lexicon))
  found.sorted_by(row => rank(row.title))
}

pub data Streaks { current: Int, longest: Int }

spec fn has_feather(almanac: [Row], day: Int) -> Bool {
  any row in almanac { row.feather is some(date) and date.day_number() == day }
}

// The `size` days that end with `last` are all in the set.
spec fn is_run(days: Set<Int>, last: Int, size: Int) -> Bool {
  size >= 0 and every day in last - size + 1..=last { days.has(day) }
}

// The streaks are worked out from the rows on show, so that they can't disagree with those.
pub fn streaks(almanac: [Row], today: Date) -> Streaks {
  spec marked = feather_days(almanac)
  spec last = today.day_number() - (if marked.has(today.day_number()) { 0 } else { 1 })
  claim is_run(marked, last, result.current) and not marked.has(last - result.current)
  claim result.longest == 0 or (any day in marked { is_run(marked, day, result.longest) })
  claim every day in marked { not is_run(marked, day, result.longest + 1) }

  days = feather_days(almanac)
  now = Int(today.day_number())
  Streaks {
    current: run_to(if days.has(now) { now } else { now - 1 }, days),
    longest: longest_run(days),
  }
}

fn feather_days(almanac: [Row]) -> Set<Int> {
  claim every day: Int { result.has(day) == has_feather(almanac, day) }

  Set.of(almanac.filter_map(row => row.feather.map(date => Int(date.day_number()))))
}

fn longest_run(days: Set<Int>) -> Int {
  claim result == 0 or (any last in days { is_run(days, last, result) })
  claim every last in days { not is_run(days, last, result + 1) }

  var longest = 0
  for last in days { longest = max(longest, run_to(last, days)) }
  longest
}

// How many days in a row are in the set, going back from `last`.
fn run_to(last: Int, days: Set<Int>) -> Int {
  claim is_run(days, last, result) and not days.has(last - result)

  var size = 0
  while days.has(last - size) { size += 1 }
  size
}
