// What the closing chart shows: how the odds moved, and which tiles each stretch of driving led to.
import ./color { Color }
import ./road { Road, beads_match_touches, lanes }
import ./urn { Bead, percent_of, starting_beads, starting_beads_per_color }

part proofs/story

pub const rows_per_stretch = 20

// Some rows of the course, counted from 0. `to` is the first row that's left out.
pub data Stretch { from: Int, to: Int }

// The course as far as the ball touched it, in stretches. There's always at least one.
pub fn stretches(road: Road) -> List<Stretch> {
  claim result.size > 0
  claim every i, stretch in result {
    stretch.from == i * rows_per_stretch
      and if i + 1 < result.size {
        stretch.to == stretch.from + rows_per_stretch
      } else {
        stretch.from < stretch.to <= stretch.from + rows_per_stretch
      }
  }

  // They end with the last row that has a touched tile, or with the first if there's none.
  claim every i, tile in road.tiles {
    not tile.is_touched or i / lanes < result[result.size - 1].to
  }

  claim result[result.size - 1].to == 1 or any i, tile in road.tiles {
    tile.is_touched and i / lanes + 1 == result[result.size - 1].to
  }

  rows = (road.tiles.find_last_where(tile => tile.is_touched) else 0) / lanes + 1
  List.filled_by(rows.ceil_div(rows_per_stretch), i => Stretch {
    from: i * rows_per_stretch,
    to: min((i + 1) * rows_per_stretch, rows),
  })
}

pub fn Stretch.dropped(self, bead: Bead) -> Bool {
  bead.tile is some(tile) and @from <= tile / lanes < @to
}

// A bead comes from a stretch if it was dropped there, or by a tile that descends from there.
pub fn Stretch.led_to(self, bead: Bead, descendants: [Bool]) -> Bool {
  @dropped(bead) or (bead.tile is some(tile) and descendants.get(tile) == true)
}

// Says of each tile whether it descends from the stretch, which it does if the bead that was drawn
// for it comes from there.
pub fn descendants(road: Road, stretch: Stretch) -> List<Bool> {
  claim result.size == road.tiles.size
  claim every i, tile in road.tiles {
    result[i] == match road.urn.beads[tile.bead].tile {
      some(parent) => stretch.from * lanes <= parent < stretch.to * lanes or result[parent]
      none => false
    }
  }

  // A bead is always older than the tiles that are drawn from it, so one pass is enough.
  var found = List<Bool>()
  for tile in road.tiles { found.push(stretch.led_to(road.urn.beads[tile.bead], found)) }
  found
}

// How many of the touched tiles pass a test, which is given their numbers. Claims count by this,
// since it reads the tiles, where the code reads the urn.
spec fn touched(road: Road, is_asked: fn(Int) -> Bool) -> Int {
  range_list(0, road.tiles.size).count(i => road.tiles[i].is_touched and is_asked(i))
}

spec fn touched_in(road: Road, from: Int, to: Int, color: Color) -> Int {
  touched(road, i => from <= i / lanes < to and road.tiles.get(i)?.color == color)
}

// The beads that were dropped in a stretch, and how much of the road descends from them.
pub data Legacy { beads: List<Color>, tiles: Int, percent: Int }

pub fn legacy(road: Road, stretch: Stretch) -> Legacy {
  claim every color: Color {
    result.beads.count(bead => bead == color) == touched_in(road, stretch.from, stretch.to, color)
  } by {
    dropped_beads_match(road, stretch, color)
  }

  claim result.tiles == descendants(road, stretch).filter(descends => descends).size
  claim 2 * (result.percent * road.tiles.size - 100 * result.tiles).abs() <= road.tiles.size
  claim 0 <= result.percent <= 100

  tiles = descendants(road, stretch).count(descends => descends)
  Legacy {
    beads: road.urn.beads.filter(bead => stretch.dropped(bead)).map(bead => bead.color),
    tiles,
    percent: percent_of(tiles, road.tiles.size),
  }
}

// One color's part of the urn, and the part of the urn that's both that color and from the stretch.
pub data Share { whole: F64, traced: F64 }

// The touched tiles of a color before `row` that are in the stretch, or descend from it.
spec fn traced_before(
  road: Road,
  color: Color,
  stretch: Stretch,
  descends: [Bool],
  row: Int,
) -> Int {
  touched(
    road,
    i => i / lanes < row
      and road.tiles.get(i)?.color == color
      and (stretch.from <= i / lanes < stretch.to or descends.get(i) == true),
  )
}

// A color's share once the tiles before `row` have dropped their beads, and no others have.
spec fn share_before(
  road: Road,
  color: Color,
  stretch: Stretch,
  descends: [Bool],
  row: Int,
) -> Share {
  beads = starting_beads + road.remembered.size + touched(road, i => i / lanes < row)
  own = starting_beads_per_color
    + road.remembered.count(bead => bead == color)
    + touched_in(road, 0, row, color)
  traced = traced_before(road, color, stretch, descends, row)
  Share { whole: F64(own) / F64(beads), traced: F64(traced) / F64(beads) }
}

// This color's share as the ball came to each row, from the start line to the end of the last row
// that it touched.
pub fn history(road: Road, color: Color, stretch: Stretch) -> List<Share> {
  claim stretches(road).last()?.to == result.size - 1
  claim every row, share in result {
    identical(share, share_before(road, color, stretch, descendants(road, stretch), row))
  }

  // No ribbon vanishes or overflows the chart, and its bright core stays inside it.
  claim every share in result {
    0.0 < share.whole <= 1.0 and 0.0 <= share.traced <= share.whole
  }

  traced_tiles = descendants(road, stretch)
  rows = stretches(road).last()?.to else panic("a road always has a stretch")
  List.filled_by(rows + 1, row => share_at(road, color, stretch, traced_tiles, row))
}

fn share_at(road: Road, color: Color, stretch: Stretch, traced_tiles: [Bool], row: Size) -> Share {
  claim identical(result, share_before(road, color, stretch, traced_tiles, row))
  claim 0.0 < result.whole <= 1.0 and 0.0 <= result.traced <= result.whole

  beads = road.urn.beads.filter(
    bead => bead.tile is none or (bead.tile is some(tile) and tile / lanes < row)
  )
  own = beads.filter(bead => bead.color == color)
  traced = own.count(bead => stretch.led_to(bead, traced_tiles))
  proof earlier_beads_match(road, color, stretch, traced_tiles, row)
  Share { whole: F64(own.size) / F64(beads.size), traced: F64(traced) / F64(beads.size) }
}
