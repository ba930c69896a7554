// What the closing chart shows: how the odds moved, and which tiles each stretch of driving led to.
import ./color { Color }
import ./road { Road, beads_match_touches, lanes }
import ./urn { Bead, percent_of }

pub const rows_per_stretch = 20

// Some rows of the course, counted from 0. `to` is the first row that's left out.
pub data Stretch { from: Int, to: Int }

// The course as far as the ball touched it, in stretches. There's always at least one.
pub fn stretches(road: Road) -> List<Stretch> {
  claim result.size > 0
  claim every i, stretch in result {
    stretch.from == i * rows_per_stretch
      and if i + 1 < result.size {
        stretch.to == stretch.from + rows_per_stretch
      } else {
        stretch.from < stretch.to <= stretch.from + rows_per_stretch
      }
  }

  // They end with the last row that has a touched tile, or with the first if there's none.
  claim every i, tile in road.tiles {
    not tile.is_touched or i / lanes < result[result.size - 1].to
  }

  claim result[result.size - 1].to == 1 or any i, tile in road.tiles {
    tile.is_touched and i / lanes + 1 == result[result.size - 1].to
  }

  rows = (road.tiles.find_last_where(tile => tile.is_touched) else 0) / lanes + 1
  List.filled_by(rows.ceil_div(rows_per_stretch), i => Stretch {
    from: i * rows_per_stretch,
    to: min((i + 1) * rows_per_stretch, rows),
  })
}

pub fn Stretch.dropped(self, bead: Bead) -> Bool {
  bead.tile is some(tile) and @from <= tile / lanes < @to
}

// A bead comes from a stretch if it was dropped there, or by a tile that descends from there.
pub fn Stretch.led_to(self, bead: Bead, descendants: [Bool]) -> Bool {
  @dropped(bead) or (bead.tile is some(tile) and descendants.get(tile) == true)
}

// Says of each tile whether it descends from the stretch, which it does if the bead that was drawn
// for it comes from there.
pub fn descendants(road: Road, stretch: Stretch) -> List<Bool> {
  claim result.size == road.tiles.size
  claim every i, tile in road.tiles {
    result[i] == match road.urn.beads[tile.bead].tile {
      some(parent) => stretch.from * lanes <= parent < stretch.to * lanes or result[parent]
      none => false
    }
  }

  // A bead is always older than the tiles that are drawn from it, so one pass is enough.
  var found = List<Bool>()
  for tile in road.tiles { found.push(stretch.led_to(road.urn.beads[tile.bead], found)) }
  found
}

// How many tiles of a color were touched in some rows. This reads the tiles, and not the urn.
spec fn touched_in(road: Road, from: Int, to: Int, color: Color) -> Int {
  range_list(0, road.tiles.size).count(
    i => from <= i / lanes < to and road.tiles[i].is_touched and road.tiles[i].color == color
  )
}

// The beads that were dropped in a stretch, and how much of the road descends from them.
pub data Legacy { beads: List<Color>, tiles: Int, percent: Int }

pub fn legacy(road: Road, stretch: Stretch) -> Legacy {
  claim every color: Color {
    result.beads.count(bead => bead == color) == touched_in(road, stretch.from, stretch.to, color)
  }

  claim result.tiles == descendants(road, stretch).filter(descends => descends).size
  claim 2 * (result.percent * road.tiles.size - 100 * result.tiles).abs() <= road.tiles.size
  claim 0 <= result.percent <= 100

  prove every color: Color {
    road.urn.beads.count(bead => stretch.dropped(bead) and bead.color == color)
      == touched_in(road, stretch.from, stretch.to, color)
  } by {
    dropped_beads_match(road, stretch, color)
  }

  tiles = descendants(road, stretch).count(descends => descends)
  Legacy {
    beads: road.urn.beads.filter(bead => stretch.dropped(bead)).map(bead => bead.color),
    tiles,
    percent: percent_of(tiles, road.tiles.size),
  }
}

// One color's part of the urn, and the part of the urn that's both that color and from the stretch.
pub data Share { whole: F64, traced: F64 }

// This color's share as the ball came to each row, from the start line to the end of the last row
// that it touched.
pub fn history(road: Road, color: Color, stretch: Stretch) -> List<Share> {
  traced_tiles = descendants(road, stretch)
  rows = stretches(road).last()?.to else panic("a road always has a stretch")
  List.filled_by(rows + 1, row => {
    beads = road.urn.beads.filter(
      bead => bead.tile is none or (bead.tile is some(tile) and tile / lanes < row)
    )
    own = beads.filter(bead => bead.color == color)
    Share {
      whole: F64(own.size) / F64(beads.size),
      traced: F64(own.count(bead => stretch.led_to(bead, traced_tiles))) / F64(beads.size),
    }
  })
}

proof fn dropped_beads_match(road: Road, stretch: Stretch, color: Color) {
  claim road.urn.beads.count(bead => stretch.dropped(bead) and bead.color == color)
    == touched_in(road, stretch.from, stretch.to, color)

  beads_match_touches(
    road,
    road.tiles.size,
    i => stretch.from <= i / lanes < stretch.to and road.tiles.get(i)?.color == color,
  )
}
