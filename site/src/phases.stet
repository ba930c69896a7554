// Which stage the game is at, from the title to the results. Only game.stet moves it on.
const ticks_per_count = 24
const ending_ticks = 60

// In `ending` the last moment of the race is held for a while, before the results.
pub type Phase =
  | title
  | countdown(ticks_left: Int)
  | racing
  | paused
  | ending(ticks_left: Int)
  | results

pub var current = Phase.title

pub live is_under_way = @current is :countdown(_) | :racing
pub live is_in_race = @current is not :title | :results

// The number that a countdown is showing.
pub live count: Int? = if @current is :countdown(ticks) {
  ticks.ceil_div(ticks_per_count)
} else {
  none
}

pub fn begin_title() { @current = :title }

pub fn begin_countdown() { @current = :countdown(3 * ticks_per_count) }

pub fn begin_pause() { @current = :paused }

pub fn begin_ending() { @current = :ending(ending_ticks) }

// A countdown and an ending run out by themselves.
pub fn tick() {
  match @current {
    :countdown(ticks) => @current = if ticks > 1 { :countdown(ticks - 1) } else { :racing }
    :ending(ticks) => @current = if ticks > 1 { :ending(ticks - 1) } else { :results }
    :title | :racing | :paused | :results => {}
  }
}
