// The keyboard, and the lines above it that say what a word would do.
import icons { Icon }
import ./rules/floor { columns }
import ./rules/hint { most_endangered }
import ./rules/island { Raft }
import ./rules/words { Letter }
import ./session

const key_rows: List<Text> = ["QWERTYUIOP", "ASDFGHJKL", "ZXCVBNM"]

live would_flood = session.forecast is some(next) and not next.is_dry()

live is_cheering = session.has_just_earned and session.draft.is_empty()

pub fn words_made(raft: Raft) -> Text {
  made = columns.map(column => raft.upright(column)).filter(upright => upright.is_word())
  if made.is_empty() { return "no words" }
  made.map(upright => upright.text()).join(", ")
}

fn message() -> Text {
  if session.was_too_short { return "A layer needs five letters." }
  if session.refusal == :used { return "{session.typed} has been used, and can't return." }
  if session.refusal == :unlisted { return "{session.typed} isn't in the word list." }
  if session.forecast is some(next) {
    ending = if next.is_dry() { "Everyone stays dry." } else { "A hut would flood!" }
    return "{session.typed} makes {words_made(next)}. {ending}"
  }

  if not session.keys.can_finish { return "No unused word starts with {session.typed}." }
  if @is_cheering {
    return "Ten weeks dry! You've earned a feather. How much further can you go?"
  }

  if session.draft.is_empty() {
    return "Lay a five-letter word. Columns that read downward as words keep the huts dry."
  }

  next_column = session.draft.size + 1
  if session.keys.lifting.is_empty() {
    return "No unused word that starts with {session.typed} lifts column {next_column}."
  }

  "Green keys make a word in column {next_column}."
}

fn hint_message() -> Text {
  found = session.advice else return "No unused word can lift any column this week."
  worst = most_endangered(session.home.raft)
  if found.column == worst {
    return "Hint: {found.word} lifts column {worst + 1}, the most endangered."
  }

  "No unused word lifts column {worst + 1}, but {found.word} lifts column {found.column + 1}."
}

// While a button has the focus, Enter presses that in place of laying the word. The whole page
// takes the focus, since a part of it would be scrolled into view.
pub fn focus_page() { Window.focus("page") }

fn show_hint() {
  session.ask_for_hint()
  focus_page()
}

pub view Controls() {
  <section class="controls" aria-label="Keyboard" on.mousedown.prevent={focus_page()}>
    <div class="messages" role="status">
      <p
        class="message"
        class.cheer={@is_cheering}
        class.trouble={@would_flood or not session.keys.can_finish}
      >
        {message()}
      </p>
      if session.is_hinted { <p class="advice">{hint_message()}</p> }
    </div>
    for row in key_rows {
      <div class="keys">
        for byte in row.bytes { <LetterKey letter={Letter(byte)}/> }
        if row.ends_with("M") {
          <button class="plain key erase" aria-label="Erase" on.click={session.erase()}>
            <Icon name={icons.delete}/>
          </button>
        }
      </div>
    }
    <div class="actions">
      <button on.click={show_hint()}><Icon name={icons.lightbulb}/>"Hint"</button>
      <button disabled={session.draft.is_empty()} on.click={session.clear()}>"Clear"</button>
      <button class="primary" disabled={session.forecast is none} on.click={session.lay()}>
        "Lay the reeds"
      </button>
    </div>
  </section>
}

view LetterKey(letter: Letter) {
  lifts = session.keys.lifting.has(letter)
  leads_on = session.keys.onward.has(letter)

  <button
    class="plain key"
    class.lifts={lifts}
    class.dead-end={not leads_on}
    title={
      if not leads_on {
        "Leads to no unused word"
      } else if lifts {
        "Lifts this column"
      } else {
        "Lets this column sag"
      }
    }
    on.click={session.add_letter(letter)}
  >
    "{Char(letter)}"
  </button>
}
