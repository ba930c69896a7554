// The first screen, which explains the game beside a race that the computer drives.
import icons { Icon }
import ../color { Color }
import ../game
import ../ghost
import ../picture/markings { marking }
import ../race { seconds_allowed }
import ../seeds
import ../wording

pub view Title() {
  <section class="title">
    <h1>"The Road Remembers " <span class="spectrum">"Colors"</span></h1>
    <p class="lead">
      "Every tile you touch drops a bead of its color into the urn, and the urn builds the road ahead."
    </p>
    <ul class="surfaces">
      for color in Color.all {
        <li>
          <Swatch color={color}/>
          <span><b>{color.label}</b> " {color.effect}"</span>
        </li>
      }
    </ul>
    <p>
      "Reach the finish in the "
      <b>"{seconds_allowed} seconds"</b>
      " before sunset. You'll need red, but if any color fills "
      <b>"more than half the urn"</b> ", it takes over and you lose."
    </p>
    <StartForm/>
    <p class="hint with-keys">
      "Steer with "
      <kbd>"←"</kbd> " "
      <kbd>"→"</kbd>
      " or "
      <kbd>"A"</kbd> " "
      <kbd>"D"</kbd> ". "
      <kbd>"P"</kbd>
      " pauses, and "
      <kbd>"R"</kbd>
      " restarts."
    </p>
    <p class="hint with-touch">"Hold the left or right side of the screen to steer."</p>
  </section>
}

view Swatch(color: Color) {
  <svg class="swatch" viewBox="0 0 1 1" aria-hidden="true" style.background-color={color.paint}>
    for i, line in marking(color) key i {
      <polyline points={line.map(((x, y)) => "{x},{1.03 - y}").join(" ")}/>
    }
  </svg>
}

view StartForm() {
  var typed = "{game.seed}"
  live is_valid = seeds.parse(@typed) is not none
  live best_ticks = ghost.best_ticks(game.seed)

  fn type_road(text: Str) {
    @typed = text
    if seeds.parse(text) is some(seed) { game.choose_road(seed) }
  }

  <form class="start" on.submit={if @is_valid { game.start() }}>
    <label for="road">"Road"</label>
    <input
      id="road"
      inputmode="numeric"
      autocomplete="off"
      aria-invalid={not @is_valid}
      value={@typed}
      on.input={type_road(value)}
    />
    <button
      type="button"
      class="icon"
      aria-label="Pick a road at random"
      on.click={type_road("{seeds.another(game.seed)}")}
    >
      <Icon name={icons.dices}/>
    </button>
    <button class="primary" autofocus disabled={not @is_valid}>"Start the race"</button>
    if not @is_valid {
      <p class="hint danger" role="alert">"A road is a whole number from 1 to 99999999."</p>
    } else if @best_ticks is some(best) {
      <p class="hint">"Your best here is {wording.seconds(best)}. Its ghost will race you."</p>
    }
  </form>
}
