// The closing screen.
import browser
import icons { Icon }
import widgets/toasts
import ../game
import ../ghost
import ../race { Ending }
import ../wording
import ./chart { Chart }

fn copy_link() {
  name = if game.tour is none { "road" } else { "tour" }
  link = "{window.location.origin}{window.location.pathname}?{name}={game.seed}"
  if await Clipboard.write(link) {
    toasts.show("Copied. It starts from the same tiles and bends.", kind: :success)
  } else {
    toasts.show("This browser wouldn't copy it. The link is {link}", kind: :error, duration: 20s)
  }
}

pub view Results(ending: Ending) {
  <section class="results">
    <div class="sheet">
      <header>
        <hgroup>
          <h1>{wording.headline(game.run.race, ending)}</h1>
          <p>{wording.summary(game.run.race, ending)}</p>
        </hgroup>
        <div class="row">
          <button class="primary" autofocus on.click={game.start()}>"Race again"</button>
          <button on.click={game.start_new_road()}>"New road"</button>
          <button class="ghost" on.click={game.show_title()}>"Menu"</button>
        </div>
      </header>
      <Chart/>
      <footer class="row">
        <p class="hint">
          "Road {game.seed}. {wording.standing(game.run.race, ghost.ticks_to_beat)}"
        </p>
        <button class="ghost" on.click={await copy_link()}>
          <Icon name={icons.link}/>"Copy a link to it"
        </button>
      </footer>
    </div>
  </section>
}
