// What the closing chart shows: how the odds moved, and which tiles each stretch of driving led to.
import ./color { Color }
import ./road { Road, lanes }
import ./urn { Bead, percent_of }

pub const rows_per_stretch = 20

// Some rows of the course, counted from 0. `to` is the first row that's left out.
pub data Stretch { from: Int, to: Int }

// The course as far as the ball touched it, in stretches. There's always at least one.
pub fn stretches(road: Road) -> List<Stretch> {
  rows = (road.tiles.find_last_where(tile => tile.is_touched) else 0) / lanes + 1
  List.filled_by(rows.ceil_div(rows_per_stretch), i => Stretch {
    from: i * rows_per_stretch,
    to: min((i + 1) * rows_per_stretch, rows),
  })
}

pub fn Stretch.dropped(self, bead: Bead) -> Bool {
  bead.tile is some(tile) and @from <= tile / lanes < @to
}

// A bead comes from a stretch if it was dropped there, or by a tile that descends from there.
pub fn Stretch.led_to(self, bead: Bead, descendants: [Bool]) -> Bool {
  @dropped(bead) or (bead.tile is some(tile) and descendants.get(tile) == true)
}

// Says of each tile whether it descends from the stretch, which it does if the bead that was drawn
// for it comes from there.
pub fn descendants(road: Road, stretch: Stretch) -> List<Bool> {
  claim result.size == road.tiles.size
  claim every i, tile in road.tiles {
    result[i] == match road.urn.beads[tile.bead].tile {
      some(parent) => stretch.from * lanes <= parent < stretch.to * lanes or result[parent]
      none => false
    }
  }

  // A bead is always older than the tiles that are drawn from it, so one pass is enough.
  var found = List<Bool>()
  for tile in road.tiles { found.push(stretch.led_to(road.urn.beads[tile.bead], found)) }
  found
}

// The beads that were dropped in a stretch, and how much of the road descends from them.
pub data Legacy { beads: List<Color>, tiles: Int, percent: Int }

pub fn legacy(road: Road, stretch: Stretch) -> Legacy {
  tiles = descendants(road, stretch).count(descends => descends)
  Legacy {
    beads: road.urn.beads.filter(bead => stretch.dropped(bead)).map(bead => bead.color),
    tiles,
    percent: percent_of(tiles, road.tiles.size),
  }
}

// One color's part of the urn, and the part of the urn that's both that color and from the stretch.
pub data Share { whole: F64, traced: F64 }

// This color's share as the ball came to each row, from the start line to the end of the last row
// that it touched.
pub fn history(road: Road, color: Color, stretch: Stretch) -> List<Share> {
  traced_tiles = descendants(road, stretch)
  rows = stretches(road).last()?.to else panic("a road always has a stretch")
  List.filled_by(rows + 1, row => {
    beads = road.urn.beads.filter(
      bead => bead.tile is none or (bead.tile is some(tile) and tile / lanes < row)
    )
    own = beads.filter(bead => bead.color == color)
    Share {
      whole: F64(own.size) / F64(beads.size),
      traced: F64(own.count(bead => stretch.led_to(bead, traced_tiles))) / F64(beads.size),
    }
  })
}
