// The sentences and figures that the page shows about a race.
import ./ball { ticks_per_second }
import ./color { Color }
import ./race { Ending, Race, course_rows, tiles_to_takeover }
import ./story { Legacy, Stretch }
import ./tour { Leg }
import ./urn { Urn }

pub fn seconds(ticks: Int) -> Text { as_seconds(hundredths_in(ticks)) }

// This rounds down, so a gap between two times has to be worked out afterward.
fn hundredths_in(ticks: Int) -> Int { ticks * 100 / ticks_per_second }

fn as_seconds(hundredths: Int) -> Text { "{hundredths / 100}.{(hundredths % 100).zero_pad(2)} s" }

pub fn headline(race: Race, ending: Ending) -> Text {
  match ending {
    :finished => "Finished in {seconds(race.ticks)}"
    :taken_over(color) => "{color.label} took over"
    :sunset => "The sun went down"
  }
}

pub fn summary(race: Race, ending: Ending) -> Text {
  urn = race.road.urn
  match ending {
    :finished => {
      leader = urn.leader()
      "You kept every color in check. {leader.label} ended with {urn.percent(leader)}% of the urn."
    }
    :taken_over(color) => "It had {urn.count(color)} of the {urn.beads.size} beads after {distance(race)}. Swerve off it sooner."
    :sunset => "You covered {distance(race)}. Red that you touch early makes the whole road faster."
  }
}

pub fn practice(race: Race) -> Text {
  "Practice, with {race.take_backs.with_noun("take-back", "take-backs")}"
}

// `best_ticks` is the best time on this road, leaving out this race.
pub fn standing(race: Race, best_ticks: Int?) -> Text {
  if race.is_practice() {
    best = best_ticks else return "Practice doesn't set a best."
    return "Your best is still {seconds(best)}."
  }

  has_finished = race.ending() == :finished
  best = best_ticks
    else return if has_finished {
      "Your first finish here. Next time, you race its ghost."
    } else {
      "You haven't finished it yet."
    }

  if has_finished and race.ticks < best {
    new_best(race.ticks, best)
  } else {
    "Your best is {seconds(best)}."
  }
}

// `score` is none unless the tour is complete. `best_score` leaves this tour out.
pub fn tour_standing(score: Int?, best_score: Int?) -> Text {
  match (score, best_score) {
    (none, none) => "You haven't finished this tour yet."
    (some(_), none) => "Your first finish of this tour. Next time, you race its ghost."
    (some(ticks), some(best)) if ticks > best => new_best(ticks, best)
    (_, some(best)) => "Your best score is {seconds(best)}."
  }
}

fn new_best(ticks: Int, old_best: Int) -> Text {
  "A new best, by {as_seconds((hundredths_in(ticks) - hundredths_in(old_best)).abs())}!"
}

pub fn distance(race: Race) -> Text { "{race.ball.row()} of {course_rows} rows" }

pub fn leg_name(leg: Leg) -> Text { "Leg {leg.number} of {Leg.all.size}" }

pub fn prize_tiles(leg: Leg, race: Race) -> Text {
  leg.prize_tiles(race).with_noun("{leg.prize.name} tile", "{leg.prize.name} tiles")
}

// A small urn tips quickly, so it's warned about at a lower share than a full one.
pub fn warning(urn: Urn) -> Text? {
  leader = urn.leader()
  tiles = tiles_to_takeover(urn, leader)
  if tiles > 4 and urn.percent(leader) < 45 { return none }
  "Swerve! {leader.label} takes over in {tiles.with_noun("tile", "tiles")}"
}

pub fn rows(stretch: Stretch) -> Text {
  if stretch.to == stretch.from + 1 {
    "row {stretch.to}"
  } else {
    "rows {stretch.from + 1}–{stretch.to}"
  }
}

pub fn choices(stretch: Stretch, legacy: Legacy) -> Text {
  "In {rows(stretch)} you touched {tally(legacy.beads)}."
}

pub fn tally(beads: [Color]) -> Text {
  var parts = List<Text>()
  for color in Color.all {
    count = beads.count(bead => bead == color)
    if count > 0 { parts.push("{count} {color.name}") }
  }

  listed(parts)
}

pub fn listed(take parts: List<Text>) -> Text {
  last = parts.pop() else "nothing"
  if parts.is_empty() { last } else { "{parts.join(", ")} and {last}" }
}

pub fn consequence(legacy: Legacy) -> Text {
  if legacy.tiles == 0 { return "No tile of the road came from that." }
  share = if legacy.percent == 0 { "under 1" } else { "{legacy.percent}" }
  "That snowballed into {legacy.tiles.with_noun("tile", "tiles")}, or {share}% of the road."
}
