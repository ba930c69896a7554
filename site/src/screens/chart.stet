// The closing ribbon chart, in which the player can follow any stretch of their driving.
import browser
import ../color { Color }
import ../game
import ../picture/brushes { fit }
import ../picture/ribbons
import ../story
import ../tour { Tour }
import ../urn { Urn }
import ../wording

type Picture = odds | map

// A finger that goes no further is a tap. By then, the browser has decided whether it's a scroll.
const tap_pixels = 16.0

pub view Chart() {
  var chosen = 0

  // Where each finger or pen went down, until it's known to be a tap or a sideways drag. If it's a
  // scroll, the browser takes it, and it's never heard to lift.
  var undecided = Map<Int, (F64, F64)>()

  live road = game.run.race.road
  live line = game.run.race.line()
  live stretches = story.stretches(@road)
  live legacies = @stretches.map(stretch => story.legacy(@road, stretch))

  fn choose_under(event: PointerEvent) {
    row = event.x / event.width * F64(@road.rows())
    @chosen = (row / F64(story.rows_per_stretch)).floor().to_int_clamped(0, @stretches.size - 1)
  }

  fn press(event: PointerEvent) {
    if event.touch or event.pen {
      @undecided[event.id] = (event.client_x, event.client_y)
    } else {
      choose_under(event)
    }
  }

  fn move(event: PointerEvent) {
    if @undecided.get(event.id) is some((x, y)) {
      if (event.client_x - x).abs() <= max(tap_pixels, (event.client_y - y).abs()) { return }
      @undecided.swap_remove(event.id)
    }

    choose_under(event)
  }

  fn lift(event: PointerEvent) {
    (_, y) = @undecided.swap_remove(event.id) else return
    if (event.client_y - y).abs() <= tap_pixels { choose_under(event) }
  }

  // Paints again whenever the canvas's size or the chosen stretch changes.
  fn keep_painted(canvas: HTMLCanvasElement, picture: Picture) {
    pen = canvas.get_context("2d") else return
    var painted: (F64, F64, Int, Int)? = none
    loop {
      (width, height) = fit(canvas, pen)
      wanted = (width, height, Int(canvas.width), @chosen)
      if painted != wanted {
        match picture {
          :odds => ribbons.draw_odds(pen, width, height, @road, @stretches[@chosen])
          :map => ribbons.draw_road(pen, width, height, @road, @line, @stretches[@chosen])
        }
      }

      painted = wanted
      _ = await Window.next_frame()
    }
  }

  <p class="story" role="status">
    <span>{wording.choices(@stretches[@chosen], @legacies[@chosen])}</span>
    <b>{wording.consequence(@legacies[@chosen])}</b>
  </p>
  <div class="chart">
    <h2>"The urn's odds, from the start line on. Bright parts descend from the boxed rows."</h2>
    <canvas
      class="ribbons"
      role="img"
      aria-label="A ribbon for each color, as thick as its share of the urn"
      on.pointerdown={press(event)}
      on.pointermove={move(event)}
      on.pointerup={lift(event)}
      on.mount={await keep_painted(element, :odds)}
    ></canvas>
    <Shares urn={@road.urn}/>
    <h2>"The road that it built, and your line along it"</h2>
    <canvas
      class="map"
      role="img"
      aria-label="The road from above"
      on.pointerdown={press(event)}
      on.pointermove={move(event)}
      on.pointerup={lift(event)}
      on.mount={await keep_painted(element, :map)}
    ></canvas>
    <h2>
      "Choose some rows to follow. Each bar is how much of the road they led to, and a tile can descend from several."
    </h2>
    <div class="stretches">
      for i, stretch in @stretches key i {
        <button
          class="plain"
          aria-pressed={i == @chosen}
          aria-label="Follow {wording.rows(stretch)}"
          style.width="{F64(stretch.to - stretch.from) * 100.0 / F64(@road.rows())}%"
          on.click={@chosen = i}
        >
          <b>"{@legacies[i].percent}%"</b>
          <span class="column" style.height="{F64(@legacies[i].percent) * 0.06}rem"></span>
          <small>"{stretch.from + 1}" <span class="wide-only">"–{stretch.to}"</span></small>
        </button>
      }
    </div>
  </div>
}

view Shares(urn: Urn) {
  <ul class="shares" aria-label="The urn at the end">
    for color in Color.all {
      <li style.flex-grow={urn.count(color)} style.color={color.paint}>
        <span>"{color.label} "</span><b>"{urn.percent(color)}%"</b>
      </li>
    }
  </ul>
}

// The ribbons of a tour's legs, side by side.
pub view Snowball(tour: Tour) {
  // Paints again whenever the canvas's size changes.
  fn keep_painted(canvas: HTMLCanvasElement, leg_index: Int) {
    pen = canvas.get_context("2d") else return
    var painted: (F64, F64, Int)? = none
    loop {
      (width, height) = fit(canvas, pen)
      wanted = (width, height, Int(canvas.width))
      if painted != wanted {
        ribbons.draw_odds(pen, width, height, tour.finishes[leg_index].race.road, none)
      }

      painted = wanted
      _ = await Window.next_frame()
    }
  }

  <div class="snowball">
    for i, finish in tour.finishes key i {
      <figure>
        <figcaption>"Leg {i + 1}"</figcaption>
        <canvas
          role="img"
          aria-label="The ribbons of leg {i + 1}"
          on.mount={await keep_painted(element, i)}
        ></canvas>
        <Shares urn={finish.race.road.urn}/>
      </figure>
    }
  </div>
}
