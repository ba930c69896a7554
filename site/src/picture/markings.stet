import math { tau }
import ../color { Color }

// Each color has a marking of its own, so that it can be told without seeing its hue.
// It's some lines in a square that goes from 0 to 1, rightward and up the road.
pub fn marking(color: Color) -> List<List<(F64, F64)>> {
  match color {
    :red => [[(0.3, 0.28), (0.5, 0.5), (0.7, 0.28)], [(0.3, 0.56), (0.5, 0.78), (0.7, 0.56)]]
    :yellow => [ring]
    :green => [[(0.3, 0.32), (0.7, 0.32)], [(0.3, 0.53), (0.7, 0.53)], [(0.3, 0.74), (0.7, 0.74)]]
    :blue => [[(0.26, 0.4), (0.5, 0.78)], [(0.44, 0.28), (0.74, 0.76)]]
  }
}

const ring: List<(F64, F64)> = List.filled_by(21, i => {
  angle = tau * F64(i) / 20.0
  (0.5 + 0.2 * angle.cos(), 0.53 + 0.25 * angle.sin())
})
