// The island that this tab is on, its game, and the word that's being typed.
import locale
import storage
import time { Date }
import ./rules/floor { columns }
import ./rules/game { Game }
import ./rules/hint { Hint }
import ./rules/island { Raft, Refusal }
import ./rules/keys { Keys }
import ./rules/place { Place, last_number }
import ./rules/progress { OldSave, Progress, feather_weeks }
import ./rules/words { Letter, Word, listed, word_size }

// The old save is only read. A tab that's still running the old page writes it whole, and would
// wipe out an almanac that was kept under the same key.
live old_save = storage.slot("reeds", OldSave {})
live saved = storage.slot("almanac", Progress(@old_save.value), from_text: Progress.read)
pub live progress = @saved.value

pub var today = date_now()

// Each tab has its own island, and this is how that opens.
var opening: Game = first_opening()

pub live playing: Game = @progress.resumed(@opening, listed)
live try_number = @progress.try_number(@opening.title)
pub live heading: Text = @opening.title + (if @try_number > 1 { ", try {@try_number}" } else { "" })
pub live is_on_todays = @opening.title == Place.daily(@today).title()
pub live home = @playing.replay(listed) else panic("only a legal game is resumed")
pub live has_feather = @progress.has_feather(@opening.title, listed)
pub live weeks_to_feather: Int? = @progress.weeks_to_feather(@opening.title, @home, @today)

// The letters in the slots.
pub var draft: List<Letter> = []

// Whether the player has tried to lay the draft as it now is, with fewer than five letters.
pub var was_too_short = false

// Whether this tab has laid the tenth word of a try, and hasn't dismissed the cheer since.
var has_laid_tenth = false

// The cheer for a feather. It follows the game, since another tab can end the week or the try.
pub live is_cheering =
  @has_laid_tenth and @has_feather and @try_number == 1 and @playing.week() == feather_weeks + 1

pub live typed: Text = @draft.map(letter => "{Char(letter)}").join("")
live finished: Word? = Word.of(@typed)

pub live refusal: Refusal? = if @finished is some(word) {
  @home.refusal(word, listed)
} else {
  none
}

pub live forecast: Raft? = if @finished is some(word) and @refusal is none {
  @home.raft.after(word)
} else {
  none
}

pub live is_hinted = @playing.is_hinted()

pub live advice: Hint? = if @is_hinted {
  hint.advise(@home, @playing.hint_letters else "", listed)
} else {
  none
}

pub live keys = Keys(@home, @typed, listed)
pub live word_counts: List<Int> = columns.map(column => hint.word_count(@home, column, listed))

fn date_now() -> Date {
  now = Clock.now()
  locale.local_date(now) else time.date(now)
}

// Each move and the almanac read the clock too, since a timer is late on a device that has slept.
pub fn check_date() -> Date {
  @today = date_now()
  @today
}

// Every zone's midnight is now on a whole minute. One long sleep would miss a change of the clock.
task follow_the_date {
  loop {
    await sleep(1m - Duration.from_ms(Clock.now().ms().floor_mod(60_000)))
    _ = check_date()
  }
}

// The island of a save from before the almanac, until the page has saved anything of its own.
fn carried_over() -> Text? {
  if @saved.found is none { @old_save.value.island(listed) } else { none }
}

// Opening on an old save's game counts as choosing it, so that tomorrow is a new day.
task carry_over {
  if carried_over() is some(title) { go_to(title) }
}

fn first_opening() -> Game {
  title = carried_over() else @progress.first_title(@today)
  @progress.opening_of(title, listed) else Place.daily(@today).opening(listed)
}

pub fn go_to(title: Text) {
  @opening = @progress.opening_of(title, listed) else return
  day = check_date()
  @saved.change(it => it.visit(title, day))
  clear()
}

pub fn go_to_todays() { go_to(Place.daily(check_date()).title()) }

pub fn go_to_random() { go_to(Place.drifting(1 + Random.below(last_number)).title()) }

pub fn start_again() {
  (seen, fresh, day) = (@playing, @opening, check_date())
  if @saved.change(it => it.start_again(seen, fresh, day, listed)) { clear() }
}

fn set_draft(take letters: List<Letter>) {
  @draft = letters
  @was_too_short = false
}

pub fn add_letter(letter: Letter) {
  has_room = @home.raft.is_dry() and @draft.size < word_size
  set_draft(if has_room { @draft + [letter] } else { @draft })
}

pub fn erase() { set_draft(@draft[..max(@draft.size - 1, 0)]) }

// Empties the slots and dismisses the cheer, so that the line is the usual one.
pub fn clear() {
  set_draft([])
  @has_laid_tenth = false
}

pub fn lay() {
  word = @finished else {
    @was_too_short = true
    return
  }

  if @refusal is not none { return }
  (seen, day) = (@playing, check_date())
  if not @saved.change(it => it.lay(seen, word, day, listed)) { return }
  set_draft([])
  @has_laid_tenth = seen.week() == feather_weeks
}

pub fn ask_for_hint() {
  (seen, begun, day) = (@playing, @typed, check_date())
  if not @saved.change(it => it.note_hint(seen, begun, day, listed)) { return }
  clear()
  set_draft((@advice?.word else begun).bytes.map(byte => Letter(byte)))
}
