// The closing ribbon chart, in which the player can follow any stretch of their driving.
import browser
import ../color { Color }
import ../game
import ../picture/brushes { Pen, keep_painted }
import ../picture/ribbons
import ../road { Road }
import ../story { Legacy, Stretch }
import ../tour { Tour }
import ../urn { Urn }
import ../wording
import ./pointing { pointing }

pub view Chart() {
  var chosen = 0

  live road = game.run.race.road
  live line = game.run.race.line()
  live stretches = story.stretches(@road)
  live legacies = @stretches.map(stretch => story.legacy(@road, stretch))
  live pointer = pointing(on.point: choose_under(value))

  fn choose_under(event: PointerEvent) {
    row = event.x / event.width * F64(@road.rows())
    @chosen = (row / F64(story.rows_per_stretch)).floor().to_int_clamped(0, @stretches.size - 1)
  }

  fn paint_odds(pen: Pen, width: F64, height: F64) {
    ribbons.draw_odds(pen, width, height, @road, @stretches[@chosen])
  }

  fn paint_map(pen: Pen, width: F64, height: F64) {
    ribbons.draw_road(pen, width, height, @road, @line, @stretches[@chosen])
  }

  <p class="story" role="status">
    <span>{wording.choices(@stretches[@chosen], @legacies[@chosen])}</span>
    <b>{wording.consequence(@legacies[@chosen])}</b>
  </p>
  <div class="chart">
    <h2>"The urn's odds, from the start line on. Bright parts descend from the boxed rows."</h2>
    <canvas
      class="ribbons"
      role="img"
      aria-label="A ribbon for each color, as thick as its share of the urn"
      on.pointerdown={@pointer.press(event)}
      on.pointermove={@pointer.move(event)}
      on.pointerup={@pointer.lift(event)}
      on.mount={await keep_painted(element, paint_odds, version: () => @chosen)}
    ></canvas>
    <Shares urn={@road.urn}/>
    <h2>"The road that it built, and your line along it"</h2>
    <canvas
      class="map"
      role="img"
      aria-label="The road from above"
      on.pointerdown={@pointer.press(event)}
      on.pointermove={@pointer.move(event)}
      on.pointerup={@pointer.lift(event)}
      on.mount={await keep_painted(element, paint_map, version: () => @chosen)}
    ></canvas>
    <h2>
      "Choose some rows to follow. Each bar is how much of the road they led to, and a tile can descend from several."
    </h2>
    <Bars
      stretches={@stretches}
      legacies={@legacies}
      rows={@road.rows()}
      chosen={@chosen}
      on.choose={@chosen = value}
    />
  </div>
}

// A button for each stretch, which lines up with its part of the road's `rows` in the pictures.
view Bars(stretches: [Stretch], legacies: [Legacy], rows: Int, chosen: Int, on.choose: Int) {
  <div class="stretches">
    for i, stretch in stretches key i {
      <button
        class="plain"
        aria-pressed={i == chosen}
        aria-label="Follow {wording.rows(stretch)}"
        style.width="{F64(stretch.to - stretch.from) * 100.0 / F64(rows)}%"
        on.click={on.choose(i)}
      >
        <b>"{legacies[i].percent}%"</b>
        <span class="column" style.height="{F64(legacies[i].percent) * 0.06}rem"></span>
        <small>"{stretch.from + 1}" <span class="wide-only">"–{stretch.to}"</span></small>
      </button>
    }
  </div>
}

view Shares(urn: Urn) {
  <ul class="shares" aria-label="The urn at the end">
    for color in Color.all {
      <li style.flex-grow={urn.count(color)} style.color={color.paint}>
        <span>"{color.label} "</span><b>"{urn.percent(color)}%"</b>
      </li>
    }
  </ul>
}

// The ribbons of a tour's legs, side by side.
pub view Snowball(tour: Tour) {
  <div class="snowball">
    for i, finish in tour.finishes key i { <LegRibbons number={i + 1} road={finish.race.road}/> }
  </div>
}

view LegRibbons(number: Int, road: Road) {
  fn paint(pen: Pen, width: F64, height: F64) { ribbons.draw_odds(pen, width, height, road, none) }

  <figure>
    <figcaption>"Leg {number}"</figcaption>
    <canvas
      role="img"
      aria-label="The ribbons of leg {number}"
      on.mount={await keep_painted(element, paint, version: () => 0)}
    ></canvas>
    <Shares urn={road.urn}/>
  </figure>
}
