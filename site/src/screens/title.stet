// The first screen, which explains the game beside a race that the computer drives.
import icons { Icon }
import ../bests
import ../color { Color }
import ../game
import ../race { seconds_allowed, seconds_taken_back }
import ../seeds
import ../tour { Leg }
import ../wording
import ./swatch { Swatch }

pub view Title() {
  <section class="title">
    <h1>"The Road Remembers " <span class="spectrum">"Colors"</span></h1>
    <p class="lead">
      "Every tile you touch drops a bead of its color into the urn, and the urn builds the road ahead."
    </p>
    <ul class="surfaces">
      for color in Color.all {
        <li>
          <Swatch color={color}/>
          <span><b>{color.label}</b> " {color.effect}"</span>
        </li>
      }
    </ul>
    <p>
      match game.choice {
        :road(_) => {
          "Reach the finish in the "
          <b>"{seconds_allowed} seconds"</b>
          " before sunset. You'll need red, but if any color fills "
        }
        :tour(tour) => {
          "Finish " <b>"roads {wording.listed(Leg.all.map(leg => "{leg.road(tour.number)}"))}"</b>
          ". Your urn and spare time carry on. If any color fills "
        }
      }
      <b>"more than half the urn"</b> ", it takes over and you lose."
    </p>
    <StartForm/>
    <p class="hint with-keys">
      "Steer with "
      <kbd>"←"</kbd> " "
      <kbd>"→"</kbd>
      " or "
      <kbd>"A"</kbd> " "
      <kbd>"D"</kbd> ". "
      <kbd>"P"</kbd>
      " pauses, and "
      <kbd>"R"</kbd>
      " restarts. In a single race, "
      <kbd>"B"</kbd>
      " takes back {seconds_taken_back} seconds."
    </p>
    <p class="hint with-touch">"Hold the left or right side of the screen to steer."</p>
  </section>
}

view StartForm() {
  var typed = "{game.choice.number()}"
  live is_valid = seeds.parse(@typed) is not none
  live noun = if game.choice is :tour(_) { "tour" } else { "road" }
  live number = game.choice.number()
  live best_ticks = bests.road_ticks(@number)
  live best_score = bests.tour_score(@number)

  fn type_number(text: Str) {
    @typed = text
    if seeds.parse(text) is some(seed) { game.choose(game.choice.with_number(seed)) }
  }

  <form class="start" on.submit={if @is_valid { game.start() }}>
    <label for="road">
      if game.choice is :tour(_) { "Tour" } else { "Road" }
    </label>
    <input
      id="road"
      inputmode="numeric"
      autocomplete="off"
      aria-invalid={not @is_valid}
      value={@typed}
      on.input={type_number(value)}
    />
    <button
      type="button"
      class="icon"
      aria-label="Pick a {@noun} at random"
      on.click={type_number("{seeds.another(@number)}")}
    >
      <Icon name={icons.dices}/>
    </button>
    <div class="ways">
      <button class="primary" autofocus disabled={not @is_valid}>
        if game.choice is :tour(_) { "Start a tour" } else { "Start the race" }
      </button>
      <button
        type="button"
        disabled={not @is_valid}
        on.click={
          if game.choice is :tour(_) { game.start_single_race() } else { game.start_tour() }
        }
      >
        if game.choice is :tour(_) { "Start the race" } else { "Start a tour" }
      </button>
    </div>
    if not @is_valid {
      <p class="hint danger" role="alert">"A {@noun} is a whole number from 1 to 99999999."</p>
    } else {
      if @best_score is some(best) {
        <p class="hint">"Your best score on tour {@number} is {wording.seconds(best)}."</p>
      }
      if @best_ticks is some(best) {
        <p class="hint">
          if game.choice is :tour(_) {
            "Your best single race on road {@number} is {wording.seconds(best)}."
          } else {
            "Your best here is {wording.seconds(best)}. Its ghost will race you."
          }
        </p>
      }
    }
  </form>
}
