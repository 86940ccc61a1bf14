// The almanac's row for each island, and the streaks that its feathers make.
import fields
import time { Date }
import ./game { Game, is_legal }
import ./island { Island, raft_of }
import ./place { Place }
import ./progress { Tries, score_of }
import ./words { Word }

pub type Fate = afloat | flooded | given_up

pub data FirstTry { weeks: Int, hints: Int, fate: Fate }

// `first_try` is none if that game was set aside. `feather` is the date that one was earned for.
pub data Row { title: Text, feather: Date?, first_try: FirstTry?, tries: Int, most_weeks: Int }
pub Row is fields.Fields

// Searching the whole list for each word of each game would take too long, so `known` has it as a
// set.
fn replay(game: Game, known: Set<Word>) -> Island? {
  if not game.laid.all(word => known.has(word)) { return none }
  game.replay(game.laid)
}

fn first_try_of(tries: Tries, known: Set<Word>) -> FirstTry? {
  game = tries.first()
  home = try replay(game, known)
  fate: Fate = if not home.raft.is_dry() {
    :flooded
  } else if tries.count() > 1 {
    :given_up
  } else {
    :afloat
  }

  FirstTry { weeks: home.dry_weeks, hints: game.hinted_weeks.size, fate }
}

// Returns none if no word has been laid on the island, in any legal game.
fn row_of(title: Str, tries: Tries, known: Set<Word>) -> Row? {
  begun = tries.all().filter(game => game.has_begun())
  most_weeks = try begun.filter_map(game => replay(game, known)?.dry_weeks).max()
  first_try = first_try_of(tries, known)
  feather = if tries.earned_feather and first_try is not none { day_of(title) } else { none }
  Row { title, feather, first_try, tries: tries.count(), most_weeks }
}

fn day_of(title: Str) -> Date? {
  if Place.titled(title) is some(:daily(day)) { day } else { none }
}

fn rank(title: Str) -> (Int, Int) {
  match Place.titled(title) {
    some(:daily(day)) => (0, -day.day_number())
    some(:drifting(number)) => (1, number)
    none => (2, 0)
  }
}

pub fn rows(islands: Map<Text, Tries>, listed: [Word]) -> List<Row> {
  known = Set.of(listed)
  islands
    .filter_map((title, tries) => row_of(title, tries, known))
    .sorted_by(row => rank(row.title))
}

pub data Streaks { current: Int, longest: Int }

spec fn has_feather(almanac: [Row], day: Int) -> Bool {
  any row in almanac { row.feather is some(date) and date.day_number() == day }
}

// The `size` days that end with `last` all have feathers.
spec fn is_run(almanac: [Row], last: Int, size: Int) -> Bool {
  size >= 0 and every day in last - size + 1..=last { has_feather(almanac, day) }
}

// The streaks are worked out from the rows on show, so that they can't disagree with those.
pub fn streaks(almanac: [Row], today: Date) -> Streaks {
  spec last = today.day_number() - (if has_feather(almanac, today.day_number()) { 0 } else { 1 })
  claim is_run(almanac, last, result.current) and not has_feather(almanac, last - result.current)
  claim any day: Int { is_run(almanac, day, result.longest) }
  claim every day: Int { not is_run(almanac, day, result.longest + 1) }

  numbers: List<Int> = almanac.filter_map(row => row.feather.map(date => Int(date.day_number())))
  days = Set.of(numbers)
  now = Int(today.day_number())
  Streaks {
    current: run_to(if days.has(now) { now } else { now - 1 }, days),
    longest: numbers.map(day => run_to(day, days)).max() else 0,
  }
}

// How many days in a row are in the set, going back from `last`.
fn run_to(last: Int, days: Set<Int>) -> Int {
  var size = 0
  while days.has(last - size) { size += 1 }
  size
}
