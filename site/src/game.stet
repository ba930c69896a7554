// The race that's on the screen: choosing it, starting it and running it.
import ./address
import ./ball { Ball, Steer }
import ./bests
import ./choice { Choice }
import ./controls
import ./frame_clock
import ./ghost
import ./phases
import ./pilot
import ./race { Setup }
import ./seeds
import ./sound
import ./tosses
import ./tour { Tour }

pub var choice: Choice = address.read_choice() else :road(seeds.of_the_day(Clock.now()))
pub var run = @choice.next_run()

// The ball as it was a tick ago.
pub var ball_before = Ball {}

// The road that's raced is the one that was chosen, or its tour's next leg with what that has
// earned.
tested claim match @choice {
  :road(seed) => @run.seed == seed and @run.setup == Setup {}
  :tour(chosen) => @run.seed == chosen.leg()?.road(chosen.number)
    and @run.setup == chosen.setup()
    and not @run.race.is_practice()
}

// A ghost is on that road too, and keeps to the player's clock until it has finished.
tested claim if ghost.so_far is some(rival) {
  rival.seed == @run.seed
    and (rival.race.ticks == @run.race.ticks
      or (rival.race.ticks < @run.race.ticks and rival.race.ending() == :finished))
}

// Only this writes the address, so starting the road of the day leaves it bare.
pub fn choose(chosen: Choice) {
  @choice = chosen
  address.show(chosen)
  reset()
}

pub fn start_single_race() {
  choose(:road(@choice.number()))
  start()
}

pub fn start_tour() {
  choose(:tour(Tour(@choice.number())))
  start()
}

pub fn start_new_road() {
  choose(:road(seeds.another(@choice.number())))
  start()
}

// Goes on to the tour's next leg, if the one on the screen has been finished.
pub fn go_on() {
  :tour(tour) = @choice else return
  next = tour.after(@run) else return
  if next.leg() is none { return }
  @choice = :tour(next)
  start()
}

// Starts the race or the leg that's on the screen, or starts it again.
pub fn start() {
  reset()
  ghost.summon(bests.rival_in(@choice))
  count_down()
}

pub fn pause() {
  if phases.is_under_way { phases.begin_pause() }
}

pub fn resume() {
  if phases.current == :paused { count_down() }
}

pub fn take_back() {
  if phases.current != :racing or @choice is :tour(_) or not @run.race.can_take_back() { return }
  @run.take_back()
  ghost.rewind(to: @run.race.ticks)
  count_down()
}

pub fn show_title() {
  // An unfinished tour ends here.
  @choice = @choice.with_number(@choice.number())
  reset()
  ghost.dismiss()
  phases.begin_title()
}

// Runs as many whole ticks as fit. They all get the steer that's held now.
pub fn run_frame(gap_ms: F64) {
  tosses.fly(frame_clock.add_frame(gap_ms))
  while frame_clock.take_tick() { tick() }
}

fn reset() {
  @run = @choice.next_run()
  @ball_before = @run.race.ball
  tosses.clear()
}

fn count_down() {
  phases.begin_countdown()
  frame_clock.restart()
  stand_still()
  sound.count(is_go: false)
}

fn stand_still() {
  @ball_before = @run.race.ball
  ghost.stand_still()
}

fn tick() {
  stand_still()
  match phases.current {
    :title if Window.matches_media("(prefers-reduced-motion: reduce)") => {}
    :title if @run.race.ending() is not none => reset()
    :title => drive(pilot.steer(@run.race, :careful))
    :countdown(_) => count_on()
    :racing => race_on()
    :ending(_) => phases.tick()
    :paused | :results => {}
  }
}

fn count_on() {
  count_before = copy phases.count
  phases.tick()
  if phases.count != count_before { sound.count(is_go: phases.count is none) }
}

fn race_on() {
  drive(controls.steer)
  ghost.drive()
  if @run.race.ball.motion == :falling(0) { sound.fall() }
  ending = @run.race.ending() else return
  sound.ending(ending)
  match @choice {
    :road(_) => bests.note_race(@run)
    :tour(tour) => bests.note_leg(tour, @run)
  }

  phases.begin_ending()
}

fn drive(steer: Steer) {
  beads_before = @run.race.road.urn.beads.size
  @run.step(steer)
  for bead in @run.race.road.urn.beads[beads_before..] {
    tosses.throw(bead.color, from: @ball_before)
    if phases.current == :racing { sound.bead(bead.color, beads_before) }
  }
}
