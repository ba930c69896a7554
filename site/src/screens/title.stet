// The first screen, which explains the game beside a race that the computer drives.
import ../color { Color }
import ../game
import ../race { seconds_allowed }

pub view Title() {
  <section class="title">
    <h1>"The Road Remembers " <span class="spectrum">"Colors"</span></h1>
    <p class="lead">
      "Every tile you touch drops a bead of its color into the urn, and the urn builds the road ahead."
    </p>
    <ul class="surfaces">
      for color in Color.all {
        <li>
          <span class="swatch {color.name}" style.background-color={color.paint}></span>
          <span><b>{color.label}</b> " {color.effect}"</span>
        </li>
      }
    </ul>
    <p>
      "Reach the finish in the "
      <b>"{seconds_allowed} seconds"</b>
      " before sunset. You'll need red, but if any color fills "
      <b>"more than half the urn"</b> ", it takes over and you lose."
    </p>
    <button class="primary start" autofocus on.click={game.start()}>"Start the race"</button>
    <p class="hint with-keys">
      "Steer with "
      <kbd>"←"</kbd> " "
      <kbd>"→"</kbd>
      " or "
      <kbd>"A"</kbd> " "
      <kbd>"D"</kbd> ". "
      <kbd>"P"</kbd>
      " pauses, and "
      <kbd>"R"</kbd>
      " restarts."
    </p>
    <p class="hint with-touch">"Hold the left or right side of the screen to steer."</p>
  </section>
}
