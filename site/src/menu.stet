// The masthead's buttons, and the dialogs that they open.
import icons { Icon }
import widgets/dialog
import ./almanac { Almanac }
import ./focus { focus_page }
import ./rules/floor { full_buoyancy, lift, sag }
import ./rules/progress { feather_weeks }
import ./session

type Choice = help | almanac | new_island

pub view Menu() {
  var opened: Choice? = none

  fn open_almanac() {
    _ = session.check_date()
    @opened = :almanac
  }

  // The browser gives the focus back to the dialog's opener, which would take a word's Enter.
  fn close() {
    @opened = none
    if not session.draft.is_empty() { focus_page() }
  }

  <div class="tools">
    <button aria-label="How to play" on.click={@opened = :help}>
      <Icon name={icons.book_open}/><span class="wide-only">"How to play"</span>
    </button>
    <button aria-label="Almanac" on.click={open_almanac()}>
      <Icon name={icons.calendar_days}/><span class="wide-only">"Almanac"</span>
    </button>
    <button aria-label="New island" on.click={@opened = :new_island}>
      <Icon name={icons.sailboat}/><span class="wide-only">"New island"</span>
    </button>
  </div>
  if @opened == :help { <Help on.close={close()}/> }
  if @opened == :almanac { <Almanac on.close={close()}/> }
  if @opened == :new_island { <NewIsland on.close={close()}/> }
}

view Help(on.close) {
  <dialog.Dialog class="help" aria-label="The rules" on.close={on.close()}>
    <h2>"Keep everyone dry"</h2>
    <ol class="rules">
      <li>
        "Each week, lay a five-letter word on top. The bottom layer rots, and no word can return."
      </li>
      <li>
        "Read each column downward. A word gains {lift} buoyancy, up to {full_buoyancy}. Anything else loses {sag}."
      </li>
      <li>"Each hut then slides one step, if a free column beside it is soggier."</li>
      <li>"The game ends when a hut stands on a column at 0."</li>
    </ol>
    <p>
      "Green keys lift the column that you're typing over, and faded keys lead to no word. The most endangered column has a ring round its gauge, and Hint looks for a word to lift it. Hint can finish a word that you've begun, unless that would neglect this column or flood a hut."
    </p>
    <p>"Think a week ahead: an A laid on a T may sag now, but it sets up CAT, HAT and ten more."</p>
    <h3>"Feathers and tries"</h3>
    <p>
      "Keep your first try at today's island dry for {feather_weeks} weeks, before midnight, and you earn a feather. Hints are allowed. Feathers on days in a row make a streak, which the almanac shows."
    </p>
    <p>
      "Every island keeps its game. Once you've laid a word, Start again begins the island's next try, and gives up this one if it's still afloat. Only the first try can earn a feather."
    </p>
    <div class="actions">
      <button class="primary" on.click={on.close()}>"Back to the lake"</button>
    </div>
  </dialog.Dialog>
}

view NewIsland(on.close) {
  fn choose(move: fn()) {
    move()
    on.close()
  }

  <dialog.Dialog aria-label="Choose an island" on.close={on.close()}>
    <h2>"Leave this island?"</h2>
    <p>"Its game will be here when you come back. Today's island is the same for everyone."</p>
    if session.playing.has_begun() and session.home.raft.is_dry() {
      <p>"If you start again, you give up this try, and begin the next from week 1."</p>
      if session.weeks_to_feather is not none { <p>"Only this first try can earn the feather."</p> }
    }
    <div class="actions">
      <button on.click={on.close()}>"Stay here"</button>
      if session.playing.has_begun() {
        <button on.click={choose(() => session.start_again())}>"Start again"</button>
      }
      <button on.click={choose(() => session.go_to_todays())}>"Today's island"</button>
      <button class="primary" on.click={choose(() => session.go_to_random())}>
        "A random island"
      </button>
    </div>
  </dialog.Dialog>
}
