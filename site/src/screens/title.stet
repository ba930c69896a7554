// The first screen, which explains the game beside a race that the computer drives.
import icons { Icon }
import ../bests
import ../color { Color }
import ../game
import ../race { seconds_allowed, seconds_taken_back }
import ../seeds
import ../tour { Leg }
import ../wording
import ./swatch { Swatch }

pub view Title() {
  <section class="title">
    <h1>"The Road Remembers " <span class="spectrum">"Colors"</span></h1>
    <p class="lead">
      "Every tile you touch drops a bead of its color into the urn, and the urn builds the road ahead."
    </p>
    <ul class="surfaces">
      for color in Color.all {
        <li>
          <Swatch color={color}/>
          <span><b>{color.label}</b> " {color.effect}"</span>
        </li>
      }
    </ul>
    <p>
      if game.tour is none {
        "Reach the finish in the "
        <b>"{seconds_allowed} seconds"</b>
        " before sunset. You'll need red, but if any color fills "
      } else {
        "Finish " <b>"roads {wording.listed(Leg.all.map(leg => "{leg.road(game.seed)}"))}"</b>
        ". Your urn and spare time carry on. If any color fills "
      }
      <b>"more than half the urn"</b> ", it takes over and you lose."
    </p>
    <StartForm/>
    <p class="hint with-keys">
      "Steer with "
      <kbd>"←"</kbd> " "
      <kbd>"→"</kbd>
      " or "
      <kbd>"A"</kbd> " "
      <kbd>"D"</kbd> ". "
      <kbd>"P"</kbd>
      " pauses, and "
      <kbd>"R"</kbd>
      " restarts. In a single race, "
      <kbd>"B"</kbd>
      " takes back {seconds_taken_back} seconds."
    </p>
    <p class="hint with-touch">"Hold the left or right side of the screen to steer."</p>
  </section>
}

view StartForm() {
  var typed = "{game.seed}"
  live is_valid = seeds.parse(@typed) is not none
  live is_tour = game.tour is not none
  live noun = if @is_tour { "tour" } else { "road" }
  live best_ticks = bests.road_ticks(game.seed)
  live best_score = bests.tour_score(game.seed)

  fn type_number(text: Str) {
    @typed = text
    number = seeds.parse(text) else return
    if @is_tour { game.choose_tour(number) } else { game.choose_road(number) }
  }

  <form class="start" on.submit={if @is_valid { game.start() }}>
    <label for="road">
      if @is_tour { "Tour" } else { "Road" }
    </label>
    <input
      id="road"
      inputmode="numeric"
      autocomplete="off"
      aria-invalid={not @is_valid}
      value={@typed}
      on.input={type_number(value)}
    />
    <button
      type="button"
      class="icon"
      aria-label="Pick a {@noun} at random"
      on.click={type_number("{seeds.another(game.seed)}")}
    >
      <Icon name={icons.dices}/>
    </button>
    <div class="ways">
      <button class="primary" autofocus disabled={not @is_valid}>
        if @is_tour { "Start a tour" } else { "Start the race" }
      </button>
      <button
        type="button"
        disabled={not @is_valid}
        on.click={if @is_tour { game.start_single_race() } else { game.start_tour() }}
      >
        if @is_tour { "Start the race" } else { "Start a tour" }
      </button>
    </div>
    if not @is_valid {
      <p class="hint danger" role="alert">"A {@noun} is a whole number from 1 to 99999999."</p>
    } else {
      if @best_score is some(best) {
        <p class="hint">"Your best score on tour {game.seed} is {wording.seconds(best)}."</p>
      }
      if @best_ticks is some(best) {
        <p class="hint">
          if @is_tour {
            "Your best single race on road {game.seed} is {wording.seconds(best)}."
          } else {
            "Your best here is {wording.seconds(best)}. Its ghost will race you."
          }
        </p>
      }
    }
  </form>
}
