// The game in progress, and the word that's being typed.
import locale
import storage
import ./rules/game { Game, Progress }
import ./rules/hint { Hint }
import ./rules/island { Raft, Refusal }
import ./rules/words { Letter, Word, listed, word_size }

live saved = storage.slot("reeds", Progress {})
var first_game = todays_game()
pub var draft: List<Letter> = []

// Whether the player has just tried to lay a word that isn't finished.
pub var was_too_short = false

pub live progress = @saved.value
pub live playing: Game = resumed(@progress, @first_game)
pub live home = @playing.replay(listed) else panic("only a legal game is resumed")
pub live typed: Text = @draft.map(letter => "{Char(letter)}").join("")
live finished: Word? = Word.of(@typed)

pub live refusal: Refusal? = if @finished is some(word) {
  @home.refusal(word, listed)
} else {
  none
}

pub live forecast: Raft? = if @finished is some(word) and @refusal is none {
  @home.raft.after(word)
} else {
  none
}

pub live is_hinted = @playing.hinted_weeks.has(@playing.week())
pub live advice: Hint? = if @is_hinted { hint.find(@home, listed) } else { none }

// The unused words that begin with what's been typed.
pub live completions = listed.filter(word => word.starts_with(@typed) and not @home.used.has(word))

fn resumed(kept: Progress, fallback: Game) -> Game {
  if kept.current is some(current) and current.replay(listed) is not none { return current }
  fallback
}

fn todays_game() -> Game {
  today = locale.local_date(Clock.now()) else return random_game()
  Game.daily(today, listed)
}

fn random_game() -> Game {
  number = 1 + Random.below(99_999)
  Game.open("Drifting island {number}", number, listed)
}

fn save(played: Game) { @saved.change(it => it.record(played, listed)) }

pub fn begin(is_todays: Bool) {
  save(if is_todays { todays_game() } else { random_game() })
  clear()
}

pub fn add_letter(letter: Letter) {
  if @home.raft.is_dry() and @draft.size < word_size { @draft.push(letter) }
  @was_too_short = false
}

pub fn erase() {
  _ = @draft.pop()
  @was_too_short = false
}

pub fn clear() {
  @draft.clear()
  @was_too_short = false
}

pub fn lay() {
  @was_too_short = @finished is none
  if @refusal is not none { return }
  var next = copy @playing
  next.laid.push(@finished else return)
  save(next)
  clear()
}

// Asking again in the same week gives the same word, and isn't counted twice.
pub fn ask_for_hint() {
  if not @is_hinted {
    var next = copy @playing
    next.hinted_weeks.push(@playing.week())
    save(next)
  }

  clear()
  if @advice is some(found) { @draft = found.word.bytes.map(byte => Letter(byte)) }
}
