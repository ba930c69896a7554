// What a press of a key does, on whichever screen is showing.
import ./controls
import ./game
import ./keys
import ./phases

pub fn press(event: KeyEvent) {
  if event.in_text_field { return }
  command = keys.command_for(event) else return
  match command {
    // A key that goes down on another screen may still be down when the race gets under way.
    :steer(toward) => {
      controls.press_key(event.code, toward)
      if not phases.is_under_way { return }
    }
    _ if phases.current == :title => return

    // A repeat is kept from the browser too, which would close the pause dialog for Escape.
    _ if event.repeat => {}
    :pause if phases.current == :paused => game.resume()
    :pause => game.pause()
    :restart => game.start()
    :take_back => game.take_back()
  }

  event.prevent_default()
}
