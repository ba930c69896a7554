// The race that's on the screen, and the stages before and after it.
import ./address
import ./ball { Ball, Steer, ticks_per_second, tile_size }
import ./bests
import ./choice { Choice }
import ./controls
import ./ghost
import ./picture/jar { Toss }
import ./pilot
import ./race { Setup }
import ./road { Seed }
import ./run { Run }
import ./seeds
import ./sound
import ./tour { Tour }

const tick_ms = 1000.0 / F64(ticks_per_second)

// A longer gap between frames counts as this much, so that a stall can't cost the race.
const longest_frame_ms = 250.0

const toss_ms = 700.0
const ticks_per_count = 24
const ending_ticks = 60

// In `ending` the last moment of the race is held for a while, before the results.
pub type Phase =
  | title
  | countdown(ticks_left: Int)
  | racing
  | paused
  | ending(ticks_left: Int)
  | results

pub var phase = Phase.title

pub var choice: Choice = address.read_choice() else :road(seeds.of_the_day(Clock.now()))
pub var run = @choice.next_run()
pub var tosses: List<Toss> = []

// The road that's raced is the one that was chosen, or its tour's next leg with what that has
// earned.
tested claim match @choice {
  :road(seed) => @run.seed == seed and @run.setup == Setup {}
  :tour(chosen) => @run.seed == chosen.leg()?.road(chosen.number)
    and @run.setup == chosen.setup()
    and not @run.race.is_practice()
}

// A ghost is on that road too, and keeps to the player's clock until it has finished.
tested claim if ghost.so_far is some(rival) {
  rival.seed == @run.seed
    and (rival.race.ticks == @run.race.ticks
      or (rival.race.ticks < @run.race.ticks and rival.race.ending() == :finished))
}

// The ball as it was a tick ago, and the time that has passed since the latest tick.
pub var ball_before = Ball {}
var spare_ms = 0.0
pub live tick_progress = @spare_ms / tick_ms

pub live is_under_way = @phase is :countdown(_) | :racing
pub live is_in_race = @phase is not :title | :results

pub live count: Int? = if @phase is :countdown(ticks) {
  ticks.ceil_div(ticks_per_count)
} else {
  none
}

// Only this writes the address, so starting the road of the day leaves it bare.
pub fn choose(chosen: Choice) {
  @choice = chosen
  address.show(chosen)
  reset()
}

pub fn start_single_race() {
  choose(:road(@choice.number()))
  start()
}

pub fn start_tour() {
  choose(:tour(Tour(@choice.number())))
  start()
}

pub fn start_new_road() {
  choose(:road(seeds.another(@choice.number())))
  start()
}

// Goes on to the tour's next leg, if the one on the screen has been finished.
pub fn go_on() {
  :tour(tour) = @choice else return
  next = tour.after(@run) else return
  if next.leg() is none { return }
  @choice = :tour(next)
  start()
}

// Starts the race or the leg that's on the screen, or starts it again.
pub fn start() {
  reset()
  ghost.summon(bests.rival_in(@choice))
  count_down()
}

pub fn pause() {
  if @is_under_way { @phase = :paused }
}

pub fn take_back() {
  if @phase != :racing or @choice is :tour(_) or not @run.race.can_take_back() { return }
  @run.take_back()
  ghost.rewind(to: @run.race.ticks)
  count_down()
}

pub fn count_down() {
  @phase = :countdown(3 * ticks_per_count)
  @spare_ms = 0.0
  stand_still()
  sound.count(is_go: false)
}

pub fn show_title() {
  // An unfinished tour ends here.
  @choice = @choice.with_number(@choice.number())
  reset()
  ghost.dismiss()
  @phase = :title
}

fn reset() {
  @run = @choice.next_run()
  @ball_before = @run.race.ball
  @tosses = []
}

// Runs as many whole ticks as fit, so that the race has the same pace at any frame rate. They all
// get the steer that's held now.
pub fn pass_time(ms: F64) {
  elapsed = min(ms, longest_frame_ms)
  for edit toss in @tosses { toss.progress += elapsed / toss_ms }
  @tosses.retain(toss => toss.progress < 1.0)

  @spare_ms += elapsed
  while @spare_ms >= tick_ms {
    @spare_ms -= tick_ms
    tick()
  }
}

fn stand_still() {
  @ball_before = @run.race.ball
  ghost.stand_still()
}

fn tick() {
  stand_still()
  match @phase {
    :title if Window.matches_media("(prefers-reduced-motion: reduce)") => {}
    :title if @run.race.ending() is not none => reset()
    :title => drive(pilot.steer(@run.race, :careful))
    :countdown(ticks) => count_to(ticks - 1)
    :racing => race_on()
    :ending(ticks) if ticks > 1 => @phase = :ending(ticks - 1)
    :ending(_) => @phase = :results
    :paused | :results => {}
  }
}

fn count_to(ticks_left: Int) {
  @phase = if ticks_left > 0 { :countdown(ticks_left) } else { :racing }
  if ticks_left % ticks_per_count == 0 { sound.count(is_go: ticks_left == 0) }
}

fn race_on() {
  drive(controls.steer)
  ghost.drive()
  if @run.race.ball.motion == :falling(0) { sound.fall() }
  ending = @run.race.ending() else return
  sound.ending(ending)
  match @choice {
    :road(_) => bests.note_race(@run)
    :tour(tour) => bests.note_leg(tour, @run)
  }

  @phase = :ending(ending_ticks)
}

fn drive(steer: Steer) {
  beads_before = @run.race.road.urn.beads.size
  @run.step(steer)
  for bead in @run.race.road.urn.beads[beads_before..] {
    @tosses.push(Toss { color: bead.color, lane: F64(@ball_before.across) / F64(tile_size) })
    if @phase == :racing { sound.bead(bead.color, beads_before) }
  }
}
