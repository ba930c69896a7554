// The closing screen.
import icons { Icon }
import widgets/toasts
import ../address
import ../bests
import ../game
import ../race { Ending }
import ../tour { Leg, Tour }
import ../wording
import ./chart { Chart }
import ./finale { Finale }
import ./handover { Handover }

fn copy_link() {
  link = address.link_to(game.choice)
  if await Clipboard.write(link) {
    toasts.show("Copied. It starts from the same tiles and bends.", kind: :success)
  } else {
    toasts.show("This browser wouldn't copy it. The link is {link}", kind: :error, duration: 20s)
  }
}

pub view Results(ending: Ending) {
  <section class="results">
    <div class="sheet">
      if game.choice is :tour(tour) and tour.leg() is some(leg) {
        <LegResult tour={tour} leg={leg} ending={ending}/>
      } else {
        <RaceResult ending={ending}/>
      }
      <Chart/>
      <footer class="row">
        <p class="hint">
          match game.choice {
            :road(seed) => "Road {seed}. {wording.standing(game.run.race, bests.ticks_to_beat)}"
            :tour(tour) => "Tour {tour.number}"
          }
        </p>
        <button class="ghost" on.click={await copy_link()}>
          <Icon name={icons.link}/>"Copy a link to it"
        </button>
      </footer>
    </div>
  </section>
}

view RaceResult(ending: Ending) {
  <header>
    <hgroup>
      if game.run.race.is_practice() { <p class="practice">{wording.practice(game.run.race)}</p> }
      <h1>{wording.headline(game.run.race, ending)}</h1>
      <p>{wording.summary(game.run.race, ending)}</p>
    </hgroup>
    <div class="row">
      <button class="primary" autofocus on.click={game.start()}>"Race again"</button>
      <button on.click={game.start_new_road()}>"New road"</button>
      <button class="ghost" on.click={game.show_title()}>"Menu"</button>
    </div>
  </header>
}

// `tour` is as it stood before `leg`.
view LegResult(tour: Tour, leg: Leg, ending: Ending) {
  live after = tour.after(game.run)
  live next_leg = @after?.leg()

  <header>
    <hgroup>
      if @after?.score() is some(score) {
        <p class="leg">"Tour {tour.number} is complete"</p>
        <h1>"You scored {wording.seconds(score)}"</h1>
      } else {
        <p class="leg">"{wording.leg_name(leg)}, on road {game.run.seed}"</p>
        <h1>{wording.headline(game.run.race, ending)}</h1>
        <p>{wording.summary(game.run.race, ending)}</p>
      }
      <p class="standing">{wording.tour_standing(@after?.score(), bests.score_to_beat)}</p>
    </hgroup>
    <div class="row">
      if @next_leg is some(next) {
        <button class="primary" autofocus on.click={game.go_on()}>
          "Go on to leg {next.number}"
        </button>
        <button on.click={game.start()}>"Race this leg again"</button>
      } else {
        <button class="primary" autofocus on.click={game.start()}>"Race this leg again"</button>
      }
      <button on.click={game.start_tour()}>"Start the tour over"</button>
      <button class="ghost" on.click={game.show_title()}>"Menu"</button>
    </div>
  </header>
  if @after is some(after) {
    if @next_leg is some(next) {
      <Handover leg={leg} race={game.run.race} next={next} setup={after.setup()}/>
    } else {
      <Finale tour={after}/>
    }
  }
}
