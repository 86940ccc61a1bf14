import widgets/toasts
import ./controls { Controls }
import ./feather { FallingFeather, FeatherNote }
import ./focus { focus_board, keep_enter }
import ./logbook { Ending, Logbook }
import ./menu { Menu }
import ./rules/almanac
import ./rules/game { Game }
import ./rules/hint
import ./rules/keys { Keys }
import ./rules/progress { Progress }
import ./rules/words { Letter, listed }
import ./scene { Scene }
import ./session

// The rules are proved for any list of words, and these get the whole built-in one.
claim before Game.daily(_, _, given) { given == listed }
claim before Game.open(_, _, given) { given == listed }
claim before Progress.has_feather(_, _, given) { given == listed }
claim before Progress.opening_of(_, _, given) { given == listed }
claim before Progress.start_again(_, _, _, _, given) { given == listed }
claim before Progress.lay(_, _, _, _, given) { given == listed }
claim before Progress.note_hint(_, _, _, _, given) { given == listed }
claim before almanac.rows(_, given) { given == listed }
claim before Keys.new(_, _, given) { given == listed }
claim before hint.advise(_, _, given) { given == listed }
claim before hint.word_count(_, _, given) { given == listed }

fn press(event: KeyEvent) {
  if event.ctrl or event.meta or event.alt { return }
  match event.key {
    // A key that was held on a button goes on repeating after the button has given up the focus.
    "Enter" => if not event.repeat { session.lay() }
    "Backspace" => session.erase()
    "Escape" => session.clear()
    else => {
      if event.key.size != 1 { return }
      letter = Letter.of(event.key.upper_ascii()[0]) else return
      session.add_letter(letter)
      focus_board()
    }
  }

  event.prevent_default()
}

view Page() {
  <main id="page" class="dark" tabindex="-1" on.keydown={press(event)}>
    <header class="masthead" on.keydown={keep_enter(event)}>
      <hgroup><h1>"A Fresh Floor of Reeds"</h1><p>{session.heading}</p><FeatherNote/></hgroup>
      <dl class="scores">
        <div><dt>"Weeks dry"</dt><dd>"{session.home.dry_weeks}"</dd></div>
        <div><dt>"Best"</dt><dd>"{session.progress.best}"</dd></div>
        <div><dt>"Best unaided"</dt><dd>"{session.progress.best_unaided}"</dd></div>
      </dl>
      <Menu/>
    </header>
    <div id="board" tabindex="-1">
      <Scene
        home={session.home}
        draft={session.draft}
        forecast={session.forecast}
        word_counts={session.word_counts}
      />
      if session.is_cheering { <FallingFeather/> }
    </div>
    <div class="below" on.keydown={keep_enter(event)}>
      if session.home.raft.is_dry() { <Controls/> } else { <Ending/> }
      <Logbook/>
      <toasts.ToastList/>
    </div>
  </main>
}
