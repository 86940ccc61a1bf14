// The game in progress, and the word that's being typed.
import locale
import storage
import ./rules/floor { columns }
import ./rules/game { Game }
import ./rules/hint { Hint }
import ./rules/island { Raft, Refusal }
import ./rules/keys { Keys }
import ./rules/progress { Progress }
import ./rules/words { Letter, Word, listed, word_size }

live saved = storage.slot("reeds", Progress())
var first_game = todays_game()
pub var draft: List<Letter> = []

// Whether the player has just tried to lay a word that isn't finished.
pub var was_too_short = false

pub live progress = @saved.value
pub live playing: Game = @progress.resumed(@first_game, listed)
pub live home = @playing.replay(listed) else panic("only a legal game is resumed")
pub live typed: Text = @draft.map(letter => "{Char(letter)}").join("")
live finished: Word? = Word.of(@typed)

pub live refusal: Refusal? = if @finished is some(word) {
  @home.refusal(word, listed)
} else {
  none
}

pub live forecast: Raft? = if @finished is some(word) and @refusal is none {
  @home.raft.after(word)
} else {
  none
}

pub live is_hinted = @playing.is_hinted()
pub live advice: Hint? = if @is_hinted { hint.find(@home, listed) } else { none }

pub live keys = Keys(@home, @typed, listed)
pub live word_counts: List<Int> = columns.map(column => hint.word_count(@home, column, listed))

fn todays_game() -> Game {
  today = locale.local_date(Clock.now()) else return random_game()
  Game.daily(today, listed)
}

fn random_game() -> Game {
  number = 1 + Random.below(99_999)
  Game.open("Drifting island {number}", number, listed)
}

pub fn begin(is_todays: Bool) {
  opening = if is_todays { todays_game() } else { random_game() }
  seen = @playing
  if @saved.change(it => it.begin(seen, opening, listed)) { clear() }
}

pub fn add_letter(letter: Letter) {
  if @home.raft.is_dry() and @draft.size < word_size { @draft.push(letter) }
  @was_too_short = false
}

pub fn erase() {
  _ = @draft.pop()
  @was_too_short = false
}

pub fn clear() {
  @draft.clear()
  @was_too_short = false
}

pub fn lay() {
  @was_too_short = @finished is none
  if @refusal is not none { return }
  word = @finished else return
  seen = @playing
  if @saved.change(it => it.lay(seen, word, listed)) { clear() }
}

pub fn ask_for_hint() {
  seen = @playing
  @saved.change(it => it.note_hint(seen, listed))
  clear()
  if @advice is some(found) { @draft = found.word.bytes.map(byte => Letter(byte)) }
}
