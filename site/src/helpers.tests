import test_tabs { BrowserTab, css, open_blank_tab, wait }
import ./color { Color }

// At ten frames a second, each frame is four of the race's ticks.
pub fn open_game(frame_rate: Int = 10) -> BrowserTab {
  tab = open_blank_tab()
  tab.set_frame_rate(frame_rate)
  tab.visit("/")
  wait(500ms)
  tab
}

// Returns at the moment that the countdown ends.
pub fn start_race() -> BrowserTab {
  tab = open_game()
  tab.click("Start the race")
  wait(1800ms)
  tab
}

// The color of bead or tile that a canvas shows at this point, if it shows one.
pub fn color_shown(tab: BrowserTab, canvas: Str, x: F64, y: F64) -> Color? {
  pixel = tab.color_at(css(canvas), x, y)
  Color.all.first_where(color => color.paint == "#{pixel.r.hex(2)}{pixel.g.hex(2)}{pixel.b.hex(2)}")
}
