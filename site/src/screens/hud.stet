// The figures that are laid over the scene.
import icons { Icon }
import ../ball { ticks_per_second }
import ../color { Color }
import ../controls
import ../game
import ../phases
import ../race { course_rows }
import ../sound
import ../tour { Leg, ticks_per_prize }
import ../wording
import ./swatch { Swatch }

const hurry_seconds = 10

// The place where the urn is painted, with its counts and odds on either side. A bar is full at
// half, where its color takes over.
pub view Odds() {
  <div class="urn"></div>
  <ul class="odds" aria-label="The urn">
    for color in Color.all { <Gauge color={color}/> }
  </ul>
}

view Gauge(color: Color) {
  live beads = game.run.race.road.urn.count(color)
  live percent = game.run.race.road.urn.percent(color)

  <li class="gauge" style.color={color.paint}>
    <span>{color.label} " " <small>{@beads.with_noun("bead", "beads")}</small></span>
    " " <b>"{@percent}%"</b>
    <span class="bar"><span style.width="{min(2 * @percent, 100)}%"></span></span>
  </li>
}

pub view Dashboard() {
  live seconds_left = game.run.race.ticks_left().ceil_div(ticks_per_second)
  live row = game.run.race.ball.row()
  live warning = wording.warning(game.run.race.road.urn)
  live leader = game.run.race.road.urn.leader()

  <div class="progress"><span style.width="{F64(@row) * 100.0 / F64(course_rows)}%"></span></div>
  <div class="clock" class.hurry={@seconds_left <= hurry_seconds}>
    <b role="timer" aria-label="Time to sunset">"{@seconds_left} s"</b>
    <small>{wording.distance(game.run.race)}</small>
  </div>
  if phases.is_under_way {
    if game.run.race.ball.motion is :falling(_) {
      <p class="notice">"Off the edge!"</p>
    } else if @warning is some(warning) {
      <p class="notice" style.background-color={@leader.paint}>{warning}</p>
    }
    <div class="pads with-touch" aria-hidden="true">
      <span class.held={controls.steer == :left}><Icon name={icons.chevron_left}/></span>
      <span class.held={controls.steer == :right}><Icon name={icons.chevron_right}/></span>
    </div>
  }
  if game.choice is :tour(tour) and tour.leg() is some(leg) {
    <Prize leg={leg}/>
    if phases.count is not none { <Briefing leg={leg}/> }
  }
  if phases.count is some(count) { <p class="count" role="status" key={count}>"{count}"</p> }
  if phases.current is :ending(_) and game.run.race.ending() is some(ending) {
    <p class="verdict" role="status" style.color={if ending is :taken_over(color) { color.paint }}>
      {wording.headline(game.run.race, ending)}
    </p>
  }
}

view Briefing(leg: Leg) {
  <p class="briefing" role="status">
    <b>"{wording.leg_name(leg)}: {wording.seconds(game.run.race.ticks_left())} to sunset"</b>
    <span>
      <b style.color={leg.prize.paint}>{leg.prize.label}</b>
      " is the prize, and banks {wording.seconds(ticks_per_prize)} a tile"
    </span>
  </p>
}

view Prize(leg: Leg) {
  live won = leg.prize_ticks(game.run.race)

  <div class="prize">
    <Swatch color={leg.prize}/>
    <p>
      <small>{wording.leg_name(leg)}</small>
      <b>
        <span style.color={leg.prize.paint}>"{leg.prize.label} prize"</span>
        " +{wording.seconds(@won)}"
      </b>
    </p>
  </div>
}

pub view Tools() {
  <div class="tools" class.low={phases.current == :title}>
    <button
      class="ghost icon"
      aria-label="Mute"
      aria-pressed={sound.is_muted}
      on.click={sound.toggle()}
    >
      <Icon name={if sound.is_muted { icons.volume_x } else { icons.volume_2 }}/>
    </button>
    if phases.is_under_way {
      if game.choice is :road(_) { <TakeBack/> }
      <button class="ghost icon" aria-label="Pause" on.click={game.pause()}>
        <Icon name={icons.pause}/>
      </button>
    }
  </div>
}

view TakeBack() {
  live left = game.run.race.take_backs_left()

  <button
    class="ghost take-back"
    aria-label="Take back"
    aria-describedby="take-backs-left"
    disabled={@left == 0}
    on.click={game.take_back()}
  >
    <span>"Take back"</span>
    <small id="take-backs-left"><Icon name={icons.undo_2}/>"{@left} left"</small>
  </button>
}
