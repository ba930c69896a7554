import widgets/dialog
import ../game
import ../keyboard

// Keys that are pressed in a dialog don't reach the page, so it passes them on itself.
pub view Pause() {
  <dialog.Dialog
    class="pause"
    aria-label="Paused"
    on.close={game.resume()}
    on.keydown={keyboard.press(event)}
  >
    <div class="stack">
      <h2>"Paused"</h2>
      <button class="primary" autofocus on.click={game.resume()}>"Resume"</button>
      if game.choice is :road(_) {
        <button on.click={game.start()}>"Start over"</button>
      } else {
        <button on.click={game.start()}>"Race this leg again"</button>
        <button on.click={game.start_tour()}>"Start the tour over"</button>
      }
      <button class="ghost" on.click={game.show_title()}>"Menu"</button>
    </div>
  </dialog.Dialog>
}
