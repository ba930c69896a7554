// Paints the whole scene, from the back to the front.
import browser
import ../frame_clock
import ../game
import ../ghost
import ../phases
import ../race { sight_rows }
import ../tosses
import ./camera { Camera, place_between }
import ./jar
import ./marble
import ./brushes { Pen, fit }
import ./sky
import ./track

pub view Scene() {
  <canvas class="scene" role="img" aria-label="The road" on.mount={await animate(element)}></canvas>
}

fn animate(canvas: HTMLCanvasElement) {
  pen = canvas.get_context("2d") else return
  var last_frame = await Window.next_frame()
  loop {
    now = await Window.next_frame()
    game.run_frame(now - last_frame)
    last_frame = now
    if phases.current == :results { continue }
    (width, height) = fit(canvas, pen)
    draw(pen, width, height)
  }
}

fn draw(pen: Pen, width: F64, height: F64) {
  race = game.run.race
  place = place_between(game.ball_before, race.ball, frame_clock.tick_progress)
  camera = Camera(width, height, place.row, race.bends)
  sky.draw(pen, camera, race)

  is_below_road = race.ball.motion is :falling(_)
  if is_below_road { marble.draw(pen, camera, race.ball, place) }
  track.draw(pen, camera, race)
  marble.draw_trail(pen, camera, race.ball, place)
  draw_ghost(pen, camera)
  jar.draw(pen, camera, race, tosses.in_flight)
  if not is_below_road { marble.draw(pen, camera, race.ball, place) }
}

fn draw_ghost(pen: Pen, camera: Camera) {
  ball = ghost.so_far?.race.ball else return
  place = place_between(ghost.ball_before, ball, frame_clock.tick_progress)
  if not (-2.0 < place.row - camera.row < F64(sight_rows)) { return }
  pen.global_alpha = 0.5
  marble.draw(pen, camera, ball, place)
  pen.global_alpha = 1
}
