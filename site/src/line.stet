// The line above the keys, and the hint's line below it. Their state is in session.stet.
import ./rules/hint { most_endangered }
import ./session

fn message() -> Text {
  if session.was_too_short { return "A layer needs five letters." }
  if session.refusal == :used { return "{session.typed} has been used, and can't return." }
  if session.refusal == :unlisted { return "{session.typed} isn't in the word list." }
  if session.forecast is some(next) {
    ending = if next.is_dry() { "Everyone stays dry." } else { "A hut would flood!" }
    return "{session.typed} makes {next.words_made()}. {ending}"
  }

  if not session.keys.can_finish { return "No unused word starts with {session.typed}." }
  if session.draft.is_empty() {
    if session.is_cheering {
      return "Ten weeks dry! You've earned a feather. How much further can you go?"
    }

    return "Lay a five-letter word. Columns that read downward as words keep the huts dry."
  }

  next_column = session.draft.size + 1
  if session.keys.lifting.is_empty() {
    return "No unused word that starts with {session.typed} lifts column {next_column}."
  }

  "Green keys make a word in column {next_column}."
}

fn hint_message() -> Text {
  found = session.advice else return "No unused word can lift any column this week."
  worst = most_endangered(session.home.raft)
  if found.column == worst {
    return "Hint: {found.word} lifts column {worst + 1}, the most endangered."
  }

  "No unused word lifts column {worst + 1}, but {found.word} lifts column {found.column + 1}."
}

pub view Line() {
  would_flood = session.forecast is some(next) and not next.is_dry()

  <div class="messages" role="status">
    <p
      class="message"
      class.cheer={session.draft.is_empty() and session.is_cheering}
      class.trouble={would_flood or not session.keys.can_finish}
    >
      {message()}
    </p>
    if session.is_hinted { <p class="advice">{hint_message()}</p> }
  </div>
}
