// How a game opens, and what's saved of it.
import json { Json }
import random
import time { Date }
import ./floor { columns }
import ./island { Island, Layers, Raft, layer_count, raft_of, stops_at_flood }
import ./words { Word }

const candidates_per_layer = 250

// Only the words are saved, oldest first, and the island is rebuilt by laying them again. So a
// save can't hold an island that the rules wouldn't make.
pub data Game {
  title: Text,
  laid: List<Word>,
  hinted_weeks: List<Int> = [],
  // Any letters that were typed when Hint was last pressed this week. Its word follows from them.
  hint_letters: Text? = none,
}

pub Game is Json

// A game lists its words oldest first, and a raft has its newest layer first.
fn opening_layers(laid: [Word]) -> Layers { [laid[2], laid[1], laid[0]] }

pub fn Game.open(title: Str, seed: Int, listed: [Word]) -> Game {
  claim result.is_fresh(listed) and result.title == title

  var rng = random.new(seed)
  middle = listed[rng.below(listed.size)]
  Game { title, laid: opening_around(middle, edit rng, listed) }
}

// Two seeds can open the same island by chance. So the days take their middle layers in turn from
// a shuffled list, and no puzzle comes again until every word has had its day.
pub fn Game.daily(title: Str, day: Date, listed: [Word]) -> Game {
  claim result.is_fresh(listed) and result.title == title
  claim result.laid[1] == shuffled(listed)[day.day_number().floor_mod(listed.size)]

  var rng = random.new(day.day_number())
  middle = shuffled(listed)[day.day_number().floor_mod(listed.size)]
  Game { title, laid: opening_around(middle, edit rng, listed) }
}

// The days still differ after the first word, whatever it is, when their bottom layers have rotted.
pub proof fn each_day_has_its_own_puzzle(
  a: Date,
  b: Date,
  titles: (Text, Text),
  word: Word,
  listed: [Word],
) {
  require are_distinct(listed)
  require 0 < b.day_number() - a.day_number() < listed.size
  claim if Game.daily(titles.0, a, listed) returns earlier {
    if Game.daily(titles.1, b, listed) returns later {
      raft_of(earlier.laid).after(word).layers != raft_of(later.laid).after(word).layers
    }
  }
}

// The order is the same on every call.
fn shuffled(listed: [Word]) -> List<Word> {
  claim result.size == listed.size and (every word in result { listed.has(word) })
  claim if are_distinct(listed) { are_distinct(result) }

  var rng = random.new(0)
  rng.sample(listed, listed.size)
}

// About one draw in 2,000 would leave the player too little to work with, and is drawn again.
fn opening_around(middle: Word, edit rng: random.Rng, listed: [Word]) -> List<Word> {
  proved require listed.has(middle)
  claim is_legal(result, listed) and result.size == 3 and result[1] == middle
  claim is_playable(raft_of(result))

  loop {
    laid = draw_around(middle, edit rng, listed)
    if is_playable(Raft(opening_layers(laid))) { return laid }
  }
}

// Most of the columns have a letter that would lift them.
fn is_playable(raft: Raft) -> Bool {
  columns.count(column => not raft.upright(column).lifting_letters().is_empty()) >= 3
}

// The other two layers are each the most promising of a random handful. The bottom is judged by
// how many letters would make words of it and the middle, so that the top can show some examples.
fn draw_around(middle: Word, edit rng: random.Rng, listed: [Word]) -> List<Word> {
  proved require listed.has(middle)
  claim is_legal(result, listed) and result.size == 3 and result[1] == middle

  bottoms = rng.sample(listed, candidates_per_layer).filter(word => word != middle)
  bottom = bottoms.max_by(word => promise(Raft([middle, word, word]))) else panic("too few words")
  tops = rng.sample(listed, candidates_per_layer).filter(word => word != middle and word != bottom)
  top = tops.max_by(word => promise(Raft([word, middle, bottom]))) else panic("too few words")
  [bottom, middle, top]
}

// A good opening offers a choice of letters for every column, and shows a word or two as examples.
fn promise(raft: Raft) -> Int {
  columns.sum(column => {
    upright = raft.upright(column)
    choices = upright.lifting_letters().size
    (if choices == 0 { 0 } else { 4 + min(choices, 6) }) + (if upright.is_word() { 4 } else { 0 })
  })
}

spec fn are_distinct(words: [Word]) -> Bool {
  every later in 0..words.size {
    every earlier in 0..later { words[earlier] != words[later] }
  }
}

// There's an opening, no word comes twice, every word is listed, and none comes after a flood.
pub spec fn is_legal(laid: [Word], listed: [Word]) -> Bool {
  laid.size >= 3
    and are_distinct(laid)
    and (every word in laid { listed.has(word) })
    and stops_at_flood(laid)
}

// A legal and playable opening, on which nothing has been played.
spec fn Game.is_fresh(self, listed: [Word]) -> Bool {
  is_legal(@laid, listed)
    and @laid.size == 3
    and is_playable(raft_of(@laid))
    and @hinted_weeks.is_empty()
}

// Returns none if the words aren't a legal game, as in a save that was edited by hand.
pub fn Game.replay(self, listed: [Word]) -> Island? {
  claim (result is not none) == is_legal(@laid, listed)
  claim if result is some(island) { island.used == @laid and island.raft == raft_of(@laid) }

  if @laid.size < layer_count { return none }
  if not @laid[..layer_count].all(word => listed.has(word)) { return none }
  var rebuilt = try Island.start(opening_layers(@laid))
  for word in @laid[layer_count..] {
    rebuilt.lay(word, listed) catch _ { return none }
  }

  rebuilt
}

// The week that the next word will be laid in, counting from 1.
pub fn Game.week(self) -> Int { @laid.size - layer_count + 1 }

// Whether the player has laid a word.
pub fn Game.has_begun(self) -> Bool { @laid.size > layer_count }

// Whether a hint has been asked for this week.
pub fn Game.is_hinted(self) -> Bool { @hinted_weeks.has(@week()) }

pub data Week { key number: Int, raft: Raft }

// The raft as each of the player's words left it, oldest first.
pub fn Game.weeks(self) -> List<Week> {
  require @laid.size >= layer_count
  claim result.size == @laid.size - 3
  claim every index, week in result {
    week.number == index + 1 and week.raft == raft_of(@laid[..index + 4])
  }

  var raft = Raft(opening_layers(@laid))
  var weeks = List<Week>()
  for index, word in @laid[layer_count..] {
    raft = raft.after(word)
    weeks.push(Week { number: index + 1, raft })
  }

  weeks
}

// The logbook and the copied result agree with the island: a row for each word that the player
// laid, the last row is the raft on show, and the rows that stayed dry are the score.
pub proof fn logbook_agrees(game: Game, listed: [Word], island: Island, weeks: [Week]) {
  require game.replay(listed) == some(island) and game.weeks() == weeks
  claim weeks.size == island.used.size - 3
  claim every index, week in weeks { week.raft.layers[0] == island.used[index + 3] }
  claim if weeks.last() is some(week) { week.raft == island.raft }
  claim every index, week in weeks { week.raft.is_dry() == (index < island.dry_weeks) }
}
