// Tells pointing at a picture from scrolling the page with a finger that starts on it.

// A finger that goes no further is a tap. Chromium only takes a finger for a scroll after 15
// pixels, so with any less, the start of a scroll could count as pointing. A button, in taps.stet,
// allows only 8, since there a finger that slides off has to be refused.
const tap_pixels = 16.0

// `on.point` hears the mouse wherever it goes, and a finger or a pen that taps or drags sideways.
pub helper pointing(on.point: PointerEvent) {
  // Where each finger or pen went down, until it's known to be a tap or a sideways drag. If it's a
  // scroll, the browser takes it, and it's never heard to lift.
  var undecided = Map<Int, (F64, F64)>()

  pub fn press(event: PointerEvent) {
    if event.touch or event.pen {
      @undecided[event.id] = (event.client_x, event.client_y)
    } else {
      on.point(event)
    }
  }

  pub fn move(event: PointerEvent) {
    if @undecided.get(event.id) is some((x, y)) {
      if (event.client_x - x).abs() <= max(tap_pixels, (event.client_y - y).abs()) { return }
      @undecided.swap_remove(event.id)
    }

    on.point(event)
  }

  pub fn lift(event: PointerEvent) {
    (_, y) = @undecided.swap_remove(event.id) else return
    if (event.client_y - y).abs() <= tap_pixels { on.point(event) }
  }
}
