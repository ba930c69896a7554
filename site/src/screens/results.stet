// The closing screen.
import ../game
import ../race { Ending }
import ../wording
import ./chart { Chart }

pub view Results(ending: Ending) {
  <section class="results">
    <div class="sheet">
      <header>
        <hgroup>
          <h1>{wording.headline(game.run.race, ending)}</h1>
          <p>{wording.summary(game.run.race, ending)}</p>
        </hgroup>
        <div class="row">
          <button class="primary" autofocus on.click={game.start()}>"Race again"</button>
          <button class="ghost" on.click={game.show_title()}>"Menu"</button>
        </div>
      </header>
      <Chart/>
    </div>
  </section>
}
