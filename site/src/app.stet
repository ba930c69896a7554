// The page: the scene, whichever screen is over it, and the keys and touches that reach them.
import site
import widgets/toasts
import ./bests
import ./controls
import ./game
import ./keyboard
import ./phases
import ./picture/scene { Scene }
import ./screens/hud
import ./screens/pause { Pause }
import ./screens/results { Results }
import ./screens/title { Title }
import ./sound
import ./taps

const config = site.Config { base: "./" }

// Bests are saved in one file, and a new one only comes from `race_on`, where the player steers.
claim never uses Storage.set except [bests.note_race, bests.note_leg, bests.restore, sound.toggle]

claim never uses bests.note_race except [game.race_on]
claim never uses bests.note_leg except [game.race_on]

// The browser's Navigation, which counts as `network`, is only for clicking a tapped button.
claim never uses network except [taps.click]
claim never uses taps.click except [taps.lift]

// A key that's let go in another window is never reported, so leaving lets go of them all.
task pause_on_leaving {
  loop {
    await Window.wait_for(["blur", "visibilitychange"])
    controls.release_all()
    game.pause()
  }
}

view Page() {
  <main
    class="dark"
    class.at-title={phases.current == :title}
    class.in-race={phases.is_in_race}
    on.keydown={keyboard.press(event)}
    on.keyup={controls.release_key(event.code)}
  >
    <div class="stage" hidden={phases.current == :results} on.contextmenu.prevent={}>
      <div class="wheel"><Scene/></div>
      <hud.Odds/>
      if phases.current != :title { <hud.Dashboard/> }
      <hud.Tools/>
    </div>
    match phases.current {
      :title => <Title/>
      :paused => <Pause/>
      :results => if game.run.race.ending() is some(ending) { <Results ending={ending}/> }
      else => {}
    }
    <toasts.ToastList/>
  </main>
}
