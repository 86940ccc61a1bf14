// The island that this tab is on, its game, and the word that's being typed.
import locale
import storage
import time { Date }
import ./rules/floor { columns }
import ./rules/game { Game }
import ./rules/hint { Hint }
import ./rules/island { Raft, Refusal }
import ./rules/keys { Keys }
import ./rules/place { Place, last_number }
import ./rules/progress { OldSave, Progress }
import ./rules/words { Letter, Word, listed, word_size }

// The old save is only read. A tab that's still running the old page writes it whole, and would
// wipe out an almanac that was kept under the same key.
live old_save = storage.slot("reeds", OldSave {})
live saved = storage.slot("almanac", Progress(@old_save.value))
pub live progress = @saved.value

// This is for what the page shows. A move reads the clock itself, since a timer may be late.
pub var today = date_now()

// Each tab has its own island, and this is how that opens.
var opening: Game = first_opening()
pub var draft: List<Letter> = []

// Whether the player has just tried to lay a word that isn't finished.
pub var was_too_short = false

pub live playing: Game = @progress.resumed(@opening, listed)
live try_number = @progress.islands.get(@opening.title)?.count() else 1
pub live heading: Text = @opening.title + (if @try_number > 1 { ", try {@try_number}" } else { "" })
pub live is_on_todays = @opening.title == Place.daily(@today).title()
pub live home = @playing.replay(listed) else panic("only a legal game is resumed")
pub live typed: Text = @draft.map(letter => "{Char(letter)}").join("")
live finished: Word? = Word.of(@typed)

pub live refusal: Refusal? = if @finished is some(word) {
  @home.refusal(word, listed)
} else {
  none
}

pub live forecast: Raft? = if @finished is some(word) and @refusal is none {
  @home.raft.after(word)
} else {
  none
}

pub live is_hinted = @playing.is_hinted()
pub live advice: Hint? = if @is_hinted { hint.find(@home, listed) } else { none }

pub live keys = Keys(@home, @typed, listed)
pub live word_counts: List<Int> = columns.map(column => hint.word_count(@home, column, listed))

fn date_now() -> Date {
  now = Clock.now()
  locale.local_date(now) else time.date(now)
}

// Midnight falls on a whole minute in every zone. One long sleep would miss a change of the clock.
task follow_the_date {
  loop {
    await sleep(1m - Duration.from_ms(Clock.now().ms().floor_mod(60_000)))
    @today = date_now()
  }
}

// The island of a save from before the almanac, until the page has saved anything of its own.
fn carried_over() -> Text? {
  if @saved.found is not none { return none }
  game = try @old_save.value.current
  if game.replay(listed) is none { return none }
  game.title
}

// Opening on an old save's game counts as choosing it, so that tomorrow is a new day.
task carry_over {
  if carried_over() is some(title) { go_to(title) }
}

fn first_opening() -> Game {
  title = carried_over() else @progress.first_title(@today)
  @progress.opening_of(title, listed) else Game.daily(@today, listed)
}

pub fn go_to(title: Text) {
  @opening = @progress.opening_of(title, listed) else return
  day = date_now()
  @saved.change(it => it.visit(title, day))
  clear()
}

pub fn go_to_todays() { go_to(Place.daily(date_now()).title()) }

pub fn go_to_random() { go_to(Place.drifting(1 + Random.below(last_number)).title()) }

pub fn start_again() {
  (seen, fresh, day) = (@playing, @opening, date_now())
  if @saved.change(it => it.start_again(seen, fresh, day, listed)) { clear() }
}

pub fn add_letter(letter: Letter) {
  if @home.raft.is_dry() and @draft.size < word_size { @draft.push(letter) }
  @was_too_short = false
}

pub fn erase() {
  _ = @draft.pop()
  @was_too_short = false
}

pub fn clear() {
  @draft.clear()
  @was_too_short = false
}

pub fn lay() {
  @was_too_short = @finished is none
  if @refusal is not none { return }
  word = @finished else return
  (seen, day) = (@playing, date_now())
  if @saved.change(it => it.lay(seen, word, day, listed)) { clear() }
}

pub fn ask_for_hint() {
  (seen, day) = (@playing, date_now())
  @saved.change(it => it.note_hint(seen, day, listed))
  clear()
  if @advice is some(found) { @draft = found.word.bytes.map(byte => Letter(byte)) }
}
