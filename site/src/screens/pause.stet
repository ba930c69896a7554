import widgets/dialog
import ../game

// Keys that are pressed in a dialog don't reach the page.
fn press_key(event: KeyEvent) {
  if event.repeat or event.ctrl or event.meta or event.alt { return }
  if event.code == "KeyP" { game.count_down() }
  if event.code == "KeyR" { game.start() }
}

pub view Pause() {
  <dialog.Dialog
    class="pause"
    aria-label="Paused"
    on.close={game.count_down()}
    on.keydown={press_key(event)}
  >
    <div class="stack">
      <h2>"Paused"</h2>
      <button class="primary" autofocus on.click={game.count_down()}>"Resume"</button>
      <button on.click={game.start()}>"Start over"</button>
      <button class="ghost" on.click={game.show_title()}>"Menu"</button>
    </div>
  </dialog.Dialog>
}
