// What a press of a key does, on whichever screen is showing.
import ./controls
import ./game
import ./keys

pub fn press(event: KeyEvent) {
  if game.phase == :title { return }
  command = keys.command_for(event) else return
  match command {
    :steer(toward) if game.is_under_way => controls.press_key(event.code, toward)
    :steer(_) => return
    // A repeat is kept from the browser too, which would close the pause dialog for Escape.
    _ if event.repeat => {}
    :pause if game.phase == :paused => game.count_down()
    :pause => game.pause()
    :restart => game.start()
  }

  event.prevent_default()
}
