// The keyboard, and the buttons below it.
import icons { Icon }
import ./focus { focus_page }
import ./line { Line }
import ./rules/words { Letter }
import ./session

const key_rows: List<Text> = ["QWERTYUIOP", "ASDFGHJKL", "ZXCVBNM"]

fn show_hint() {
  session.ask_for_hint()
  focus_page()
}

pub view Controls() {
  <section class="controls" aria-label="Keyboard" on.mousedown.prevent={focus_page()}>
    <Line/>
    for row in key_rows {
      <div class="keys">
        for byte in row.bytes { <LetterKey letter={Letter(byte)}/> }
        if row.ends_with("M") {
          <button class="plain key erase" aria-label="Erase" on.click={session.erase()}>
            <Icon name={icons.delete}/>
          </button>
        }
      </div>
    }
    <div class="actions">
      <button on.click={show_hint()}><Icon name={icons.lightbulb}/>"Hint"</button>
      <button disabled={session.draft.is_empty()} on.click={session.clear()}>"Clear"</button>
      <button class="primary" disabled={session.forecast is none} on.click={session.lay()}>
        "Lay the reeds"
      </button>
    </div>
  </section>
}

view LetterKey(letter: Letter) {
  lifts = session.keys.lifting.has(letter)
  leads_on = session.keys.onward.has(letter)

  <button
    class="plain key"
    class.lifts={lifts}
    class.dead-end={not leads_on}
    title={
      if not leads_on {
        "Leads to no unused word"
      } else if lifts {
        "Lifts this column"
      } else {
        "Lets this column sag"
      }
    }
    on.click={session.add_letter(letter)}
  >
    "{Char(letter)}"
  </button>
}
