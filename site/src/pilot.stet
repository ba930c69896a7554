// A computer driver. It drives behind the title, and the tests use it to see that the game is fair.
import ./ball { Steer, tile_size }
import ./color { Color }
import ./race { Race }
import ./road { lanes }

// A greedy pilot always goes for red. A careful one does too, until red gets near to taking over.
pub type Style = greedy | careful

const rows_considered = 4

pub fn steer(race: Race, style: Style) -> Steer {
  ball = race.ball
  target = best_lane(race, style) * tile_size + tile_size / 2

  // Aim by where the drift is carrying the ball, which is further on ice and in the air.
  foresight = if race.surface() is none | some(:blue) { 16 } else { 7 }
  miss = target - (ball.across + ball.drift * foresight)
  if miss > 2500 { :right } else if miss < -2500 { :left } else { :straight }
}

fn best_lane(race: Race, style: Style) -> Int {
  appeals = Color.all.map(color => appeal(race, color, style))
  var best = 0, best_score = Int.min_value()
  for lane in 0..lanes {
    swerve = (lane * tile_size + tile_size / 2 - race.ball.across).abs()
    var score = -swerve * 12 / tile_size - (if lane == 0 or lane == lanes - 1 { 8 } else { 0 })
    for ahead in 1..=rows_considered {
      tile = race.road.tiles.get((race.ball.row() + ahead) * lanes + lane) else break
      score += appeals[Int(tile.color)] * (rows_considered + 1 - ahead)
    }

    if score > best_score { (best, best_score) = (lane, score) }
  }

  best
}

fn appeal(race: Race, color: Color, style: Style) -> Int {
  if style == :careful and race.road.urn.percent(color) >= 43 { return -20 }
  match color {
    :red => 10
    :yellow | :blue => 2
    :green => 0
  }
}
