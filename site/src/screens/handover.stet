// What a finished leg hands on to the next: its remembered beads, and its banked time.
import ../race { Race, Setup }
import ../tour { Leg, base_ticks }
import ../wording { seconds }

// `race` is the finish of `leg`, and `setup` is what that has earned for `next`.
pub view Handover(leg: Leg, race: Race, next: Leg, setup: Setup) {
  <div class="handover">
    <section class="memory">
      <h2>"Leg {next.number}'s urn will remember"</h2>
      <div class="beads" aria-hidden="true">
        for i, color in setup.remembered key i {
          <span style.background-color={color.paint}></span>
        }
      </div>
      <p><b>{wording.tally(setup.remembered)}</b> ", on top of the usual three of each."</p>
    </section>
    <section>
      <h2>"Leg {next.number}'s clock"</h2>
      <dl class="sum">
        <dt>"To begin with"</dt>
        <dd>{seconds(base_ticks)}</dd>
        <dt>"Time left"</dt>
        <dd>"+ {seconds(race.ticks_left())}"</dd>
        <dt style.color={leg.prize.paint}>{wording.prize_tiles(leg, race)}</dt>
        <dd>"+ {seconds(leg.prize_ticks(race))}"</dd>
        <dt class="total">"To sunset"</dt>
        <dd class="total">{seconds(setup.ticks_allowed)}</dd>
      </dl>
    </section>
  </div>
}
