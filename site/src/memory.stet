// The beads that one leg of a tour hands on to the next.
import ./color { Color }
import ./urn { Urn }

pub const remembered_beads = 12

// Beads in proportion to this urn's, in the order of the colors.
pub fn remembered(urn: Urn) -> List<Color> {
  claim result.size == remembered_beads
  claim every i in 1..result.size { Int(result[i - 1]) <= Int(result[i]) }
  claim every color: Color { result.count(bead => bead == color) == beads_for(urn, color) }

  Color.all.flat_map(color => List.filled(beads_for(urn, color), color))
}

// A color gets the whole part of its share. The spare beads go one each to the largest remainders,
// and in a tie to the earlier color.
fn beads_for(urn: Urn, color: Color) -> Size {
  spare = remembered_beads - Color.all.sum(other => share_of(urn, other).whole)
  own = share_of(urn, color)
  ahead = Color.all.count(other => {
    remainder = share_of(urn, other).remainder
    remainder > own.remainder or (remainder == own.remainder and Int(other) < Int(color))
  })

  own.whole + Int(ahead < spare)
}

data Share { whole: Int, remainder: Int }

fn share_of(urn: Urn, color: Color) -> Share {
  scaled = remembered_beads * urn.count(color)
  Share { whole: scaled / urn.beads.size, remainder: scaled % urn.beads.size }
}

// How far a color's remembered beads fall short of its exact share, in parts of a bead, of which a
// whole one has as many as the urn has beads.
spec fn shortfall(urn: Urn, color: Color) -> Int {
  12 * urn.count(color) - beads_for(urn, color) * urn.beads.size
}

// Each color is within a bead of its exact share. One that's rounded down never had a larger
// remainder than one that's rounded up, nor an equal one and an earlier place.
pub proof fn shares_are_fair(urn: Urn, down: Color, up: Color) {
  claim shortfall(urn, down).abs() < urn.beads.size
  claim if shortfall(urn, down) >= 0 and shortfall(urn, up) < 0 {
    shortfall(urn, down) < shortfall(urn, up) + urn.beads.size
      or (shortfall(urn, down) == shortfall(urn, up) + urn.beads.size and Int(up) < Int(down))
  }
}
