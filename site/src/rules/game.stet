// How a game opens, and what's saved of it.
import json { Json }
import random
import ./floor { columns }
import ./island { Island, Raft, layer_count }
import ./words { Word, listed }

const candidates_per_layer = 250

// Only the words are saved, oldest first, and the island is rebuilt by laying them again. So a
// save can't hold an island that the rules wouldn't make.
pub data Game { title: Text, laid: List<Word>, hinted_weeks: List<Int> = [] }
pub Game is Json

// Each opening layer is the most promising of a random handful.
pub fn Game.open(title: Str, seed: Int) -> Game {
  var rng = random.new(seed)
  first = listed[rng.below(listed.size)]
  var laid: List<Word> = [first]
  var raft = Raft([first, first, first])
  while laid.size < layer_count {
    candidates = rng.sample(listed, candidates_per_layer).filter(word => not laid.has(word))
    chosen = candidates.max_by(word => promise(raft.after(word))) else panic("too few words")
    raft = raft.after(chosen)
    laid.push(chosen)
  }

  Game { title, laid }
}

// A good opening offers a choice of letters for every column, and shows a word or two as examples.
fn promise(raft: Raft) -> Int {
  columns.sum(column => {
    upright = raft.upright(column)
    choices = upright.lifting_letters().size
    (if choices == 0 { 0 } else { 4 + min(choices, 6) }) + (if upright.is_word() { 4 } else { 0 })
  })
}

// Returns none if the words aren't a legal game, as in a save that was edited by hand.
pub fn Game.replay(self) -> Island? {
  if @laid.size < layer_count { return none }
  var rebuilt = try Island.start([@laid[2], @laid[1], @laid[0]])
  for word in @laid[layer_count..] {
    rebuilt.lay(word, listed) catch _ { return none }
  }

  rebuilt
}

// The week that the next word will be laid in, counting from 1.
pub fn Game.week(self) -> Int { @laid.size - layer_count + 1 }

pub data Week { key number: Int, raft: Raft }

// The raft as each of the player's words left it, oldest first.
pub fn Game.weeks(self) -> List<Week> {
  var raft = Raft([@laid[2], @laid[1], @laid[0]])
  var weeks = List<Week>()
  for index, word in @laid[layer_count..] {
    raft = raft.after(word)
    weeks.push(Week { number: index + 1, raft })
  }

  weeks
}

pub data Progress { current: Game? = none, best: Int = 0, best_unaided: Int = 0 }
pub Progress is Json

pub fn Progress.record(edit self, played: Game) {
  score = played.replay()?.dry_weeks else 0
  @best = max(@best, score)
  if played.hinted_weeks.is_empty() { @best_unaided = max(@best_unaided, score) }
  @current = played
}
