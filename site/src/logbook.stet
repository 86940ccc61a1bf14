// The weeks so far, and how the game ended.
import widgets/toasts
import ./rules/floor { Column, columns }
import ./rules/island { Raft }
import ./session

fn outcome() -> Text {
  weeks = session.home.dry_weeks.with_noun("week", "weeks")
  hints = session.playing.hinted_weeks.size.with_noun("hint", "hints")
  had_earlier_hints = session.progress.hinted_earlier.has(session.playing.title)
  "{weeks} dry, with {hints}"
    + (if had_earlier_hints { ", after hints on an earlier try" } else { "" })
}

fn square(raft: Raft, column: Column) -> Text {
  if raft.upright(column).is_word() { "🟩" } else if raft.floor[column] == 0 { "🟦" } else { "🟫" }
}

// The squares give away no words, so a friend can still play the same island.
action copy_result() {
  skip if running

  rows =
    session.playing.weeks().map(week => columns.map(column => square(week.raft, column)).join(""))
  text = "A Fresh Floor of Reeds\n{session.heading}: {outcome()}\n" + rows.join("\n")
  if await Clipboard.write(text) {
    toasts.show("Copied.", kind: :success)
  } else {
    toasts.show("This browser wouldn't copy it.", kind: :error)
  }
}

pub view Ending() {
  <section class="ending">
    <div role="alert">
      <h2>{outcome()}</h2>
      <p>
        "The lake came in at the door in week {session.home.dry_weeks + 1}, and everyone took to the boats."
      </p>
    </div>
    <div class="actions">
      <button on.click={copy_result()}>"Copy result"</button>
      <button on.click={session.start_again()}>"Start again"</button>
      if not session.is_on_todays {
        <button on.click={session.go_to_todays()}>"Today's island"</button>
      }
      <button class="primary" on.click={session.go_to_random()}>"Build another island"</button>
    </div>
  </section>
}

pub view Logbook() {
  live weeks = session.playing.weeks().reversed()

  <section class="logbook">
    <h2>"Layers you've laid"</h2>
    if @weeks.is_empty() { <p>"None yet. Each word can be used only once."</p> }
    <ol>
      for week in @weeks {
        <li>
          <span class="when">"Week {week.number}"</span>
          <span class="tiles">
            for column in columns {
              <b class.made={week.raft.upright(column).is_word()}>
                "{Char(week.raft.upright(column).top)}"
              </b>
            }
          </span>
          <span class="harvest">{week.raft.words_made()}</span>
        </li>
      }
    </ol>
  </section>
}
