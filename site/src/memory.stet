// The beads that one leg of a tour hands on to the next.
import ./color { Color }
import ./urn { Memory, Urn, remembered_beads }

// Beads in proportion to this urn's, in the order of the colors.
pub fn remembered(urn: Urn) -> Memory {
  claim result.size == remembered_beads
  claim every i in 1..result.size { Int(result[i - 1]) <= Int(result[i]) }
  claim every color: Color { result.count(bead => bead == color) == beads_for(urn, color) }

  // A color that hadn't taken over the urn doesn't get more than half of these.
  claim every color: Color {
    if 2 * urn.count(color) <= urn.beads.size { result.count(bead => bead == color) <= 6 }
  } by {
    shares_are_fair(urn, color, color)
  }

  proof all_are_shared(urn)
  run_of(urn, :red) + run_of(urn, :yellow) + run_of(urn, :green) + run_of(urn, :blue)
}

fn run_of(urn: Urn, color: Color) -> List<Color> { List.filled(beads_for(urn, color), color) }

// A color gets the whole part of its share. The spare beads go one each to the largest remainders,
// and in a tie to the earlier color.
fn beads_for(urn: Urn, color: Color) -> u8 {
  spare = remembered_beads - Color.all.sum(other => share_of(urn, other).whole)
  own = share_of(urn, color)
  ahead = Color.all.count(other => {
    remainder = share_of(urn, other).remainder
    remainder > own.remainder or (remainder == own.remainder and Int(other) < Int(color))
  })

  u8(own.whole + Int(ahead < spare))
}

data Share { whole: Int, remainder: Int }

fn share_of(urn: Urn, color: Color) -> Share {
  claim result.whole * urn.beads.size + result.remainder == 12 * urn.count(color)
  claim 0 <= result.remainder < urn.beads.size and 0 <= result.whole <= 12

  scaled = remembered_beads * urn.count(color)
  Share { whole: scaled / urn.beads.size, remainder: scaled % urn.beads.size }
}

// The remainders add up to the spare beads.
proof fn remainders_add_up(urn: Urn) {
  spec spare = 12 - Color.all.sum(color => share_of(urn, color).whole)
  claim Color.all.sum(color => share_of(urn, color).remainder) == spare * urn.beads.size
  claim 0 <= spare <= 3

  prove urn.count(:red) + urn.count(:yellow) + urn.count(:green) + urn.count(:blue)
    == urn.beads.size
}

proof fn all_are_shared(urn: Urn) {
  claim beads_for(urn, :red)
      + beads_for(urn, :yellow)
      + beads_for(urn, :green)
      + beads_for(urn, :blue)
    == 12

  remainders_add_up(urn)
}

// How far a color's remembered beads fall short of its exact share, in parts of a bead, of which a
// whole one has as many as the urn has beads.
spec fn shortfall(urn: Urn, color: Color) -> Int {
  12 * urn.count(color) - beads_for(urn, color) * urn.beads.size
}

// Each color is within a bead of its exact share. One that's rounded down never had a larger
// remainder than one that's rounded up, nor an equal one and an earlier place.
pub proof fn shares_are_fair(urn: Urn, down: Color, up: Color) {
  claim shortfall(urn, down).abs() < urn.beads.size
  claim if shortfall(urn, down) >= 0 and shortfall(urn, up) < 0 {
    shortfall(urn, down) < shortfall(urn, up) + urn.beads.size
      or (shortfall(urn, down) == shortfall(urn, up) + urn.beads.size and Int(up) < Int(down))
  }

  remainders_add_up(urn)
}
