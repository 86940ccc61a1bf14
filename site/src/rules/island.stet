// The island, and what one week does to it.
import ./floor { Column, Floor, Huts, columns, next_buoyancy, slide }
import ./words { Upright, Word, word_size }

pub const layer_count = 3
const starting_buoyancy = 6

// The newest layer comes first, which is the order that a column is read in.
pub type Layers = [Word; layer_count]

// All that can be seen of the island in one week.
pub data Raft { layers: Layers, floor: Floor, huts: Huts } where huts[0] < huts[1] < huts[2]

pub fn Raft.new(layers: Layers) -> Raft {
  Raft { layers, floor: [starting_buoyancy; word_size], huts: [0, 2, 4] }
}

pub fn Raft.upright(self, column: Column) -> Upright {
  claim every depth in 0..3 {
    [result.top, result.middle, result.bottom][depth] == @layers[depth][column]
  }

  Upright { top: @layers[0][column], middle: @layers[1][column], bottom: @layers[2][column] }
}

// The columns that read as words, such as "CAT, BUS".
pub fn Raft.words_made(self) -> Text {
  made = columns.map(column => @upright(column)).filter(upright => upright.is_word())
  if made.is_empty() { return "no words" }
  made.map(upright => upright.text()).join(", ")
}

pub fn Raft.is_dry(self) -> Bool {
  claim result == not any hut in @huts { @floor[hut] == 0 }

  @huts.all(hut => @floor[hut] > 0)
}

// The raft a week from now, if `word` is laid on it. Forecasts and hints use this too.
pub fn Raft.after(self, word: Word) -> Raft {
  claim result.layers == [word, @layers[0], @layers[1]]
  claim every column: Column {
    result.floor[column] == next_buoyancy(@floor[column], result.upright(column))
  }

  claim result.huts == slide(@huts, result.floor)

  var settled = @floor
  for column in columns {
    settled[column] = next_buoyancy(@floor[column], @upright(column).under(word[column]))
  }

  Raft { layers: [word, @layers[0], @layers[1]], floor: settled, huts: slide(@huts, settled) }
}

// Nothing else on the island matters to a column: not its neighbors, the huts or where it is.
pub proof fn columns_are_independent(a: Raft, b: Raft, x: Word, y: Word, i: Column, j: Column) {
  require a.floor[i] == b.floor[j] and a.after(x).upright(i) == b.after(y).upright(j)
  claim a.after(x).floor[i] == b.after(y).floor[j]
}

// A flood is never a surprise, and never comes from spelling a word.
pub proof fn floods_are_fair(raft: Raft, word: Word, column: Column) {
  require raft.after(word).floor[column] == 0
  claim raft.floor[column] <= 1 and not raft.after(word).upright(column).is_word()
}

// The raft that comes of laying these words, oldest first, when the first three are the opening.
pub spec fn raft_of(words: [Word]) -> Raft {
  require words.size >= 3

  if words.size == 3 { return Raft([words[2], words[1], words[0]]) }
  raft_of(words[..words.size - 1]).after(words[words.size - 1])
}

// No word comes after a flood.
pub spec fn stops_at_flood(words: [Word]) -> Bool {
  every size in 3..words.size { raft_of(words[..size]).is_dry() }
}

pub type Refusal = flooded | unlisted | used

// `used` has every word that has been a layer, oldest first. `dry_weeks` is the score.
pub type Island {
  pub readonly raft: Raft,
  pub readonly used: List<Word>,
  pub readonly dry_weeks: Int,
}
  // A word that has been used never returns.
  claim every later in 0..@used.size {
    every earlier in 0..later { @used[earlier] != @used[later] }
  }
  // Just the newest three survive.
  claim @used.size >= 3
  claim every depth in 0..3 { @raft.layers[depth] == @used[@used.size - 1 - depth] }
  // The buoyancies and the huts come from the words and nothing else.
  claim @raft == raft_of(@used)
  claim stops_at_flood(@used)
  // Each word that the player laid has scored, apart from one that flooded a hut.
  claim @dry_weeks == @used.size - 3 - (if @raft.is_dry() { 0 } else { 1 })

// Returns none if two of the layers are the same.
pub fn Island.start(layers: Layers) -> Island? {
  claim (result is none)
    == (layers[0] == layers[1] or layers[0] == layers[2] or layers[1] == layers[2])
  claim if result is some(island) {
    island.raft == Raft { layers, floor: [6; 5], huts: [0, 2, 4] } and island.used.size == 3
  }

  [top, middle, bottom] = layers
  if top == middle or top == bottom or middle == bottom { return none }
  Island { raft: Raft(layers), used: [bottom, middle, top], dry_weeks: 0 }
}

pub fn Island.refusal(self, word: Word, listed: [Word]) -> Refusal? {
  claim match result {
    none => @raft.is_dry() and listed.has(word) and not @used.has(word)
    some(:flooded) => not @raft.is_dry()
    some(:unlisted) => not listed.has(word)
    some(:used) => @used.has(word)
  }

  if not @raft.is_dry() { return :flooded }
  if not listed.has(word) { return :unlisted }
  if @used.has(word) { return :used }
  none
}

pub fn Island.lay(edit self, word: Word, listed: [Word]) {
  claim succeeds == (old @raft.is_dry() and listed.has(word) and not old @used.has(word))
  claim if fails { identical(self, old self) }
  claim if succeeds {
    @used == old @used + [word] and @raft == (old @raft).after(word)
  }

  // Nobody loses a week that they've scored.
  claim @dry_weeks >= old @dry_weeks

  if @refusal(word, listed) is some(reason) { fail reason }
  @raft = @raft.after(word)
  @used.push(word)
  if @raft.is_dry() { @dry_weeks += 1 }
}
