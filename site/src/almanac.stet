// The streaks, the islands that have been played, and a way to any other.
import icons { Icon }
import extra/data_table
import widgets/dialog
import ./rules/almanac { Fate, Row, rows, streaks }
import ./rules/place { NoPlace, Place, first_day, last_number }
import ./rules/words { listed }
import ./session

const columns = [
  data_table.column("title", "Island", sortable: false),
  data_table.column("first", "First try", has_data: false),
  data_table.column("later", "All tries", has_data: false),
]

table fate_text(fate: Fate) -> Str {
  :afloat   => "afloat"
  :flooded  => "flooded"
  :given_up => "given up"
}

fn first_try_text(row: Row) -> Text {
  first = row.first_try else return "set aside"
  weeks = first.weeks.with_noun("week", "weeks")
  "{weeks} dry, {first.hints.with_noun("hint", "hints")}, {fate_text(first.fate)}"
}

fn reason_text(reason: NoPlace) -> Text {
  match reason {
    :too_early => "The daily islands begin on {first_day}."
    :still_to_come => "That day hasn't come yet. Today is {session.today}."
    :no_such_date => "There's no such date."
    :no_such_number => "Drifting islands are numbered from 1 to {last_number}."
    :unreadable => "Enter a date like {session.today}, or a number from 1 to {last_number}."
  }
}

pub view Almanac(on.close) {
  live played = rows(session.progress.islands, listed)
  live runs = streaks(@played, session.today)
  live listing = data_table.table(@played, row => row.title, columns, is_paged: false)

  fn go_to(title: Text) {
    session.go_to(title)
    on.close()
  }

  <dialog.Dialog class="almanac" aria-label="The almanac" on.close={on.close()}>
    <header>
      <h2>"Almanac"</h2>
      <button on.click={on.close()}>"Back to the lake"</button>
    </header>
    <dl class="streaks">
      <div><dt>"Streak"</dt><dd>"{@runs.current}"</dd></div>
      <div><dt>"Longest streak"</dt><dd>"{@runs.longest}"</dd></div>
    </dl>
    <PlaceField on.choose={go_to(value.title())}/>
    <data_table.Table
      table={@listing}
      label="Islands you've played"
      empty="Lay a word, and its island will be listed here."
      class="islands"
    >
      view cell(row, field) {
        match field {
          "title" => {
            <button class="link row-link" on.click={go_to(row.title)}>{row.title}</button>
            if row.feather is not none {
              <span class="feather" role="img" aria-label="Feather">
                <Icon name={icons.feather}/>
              </span>
            }
          }
          "first" => "{first_try_text(row)}"
          else => if row.tries > 1 {
            "{row.tries} tries, {row.most_weeks.with_noun("week", "weeks")} at most"
          }
        }
      }
    </data_table.Table>
  </dialog.Dialog>
}

view PlaceField(on.choose: Place) {
  var typed = ""
  var refusal: NoPlace? = none

  fn submit() {
    place = Place.read(@typed, session.check_date()) catch reason {
      @refusal = reason
      return
    }

    on.choose(place)
  }

  <form class="go-to" on.submit={submit()}>
    <label>
      "Go to a date or a number"
      <input
        value={edit @typed}
        on.input={@refusal = none}
        placeholder="{session.today} or 42"
        autocomplete="off"
        aria-invalid={@refusal is not none}
        aria-describedby="refusal"
      />
    </label>
    <button class="primary">"Go"</button>
    <p id="refusal" class="trouble" role="alert">
      if @refusal is some(reason) { {reason_text(reason)} }
    </p>
  </form>
}
