// The road and the urn that builds it. Only this file can lay a tile or add a bead to a road's urn,
// so the claims here hold whatever the rest of the page does.
import random
import ./color { Color }
import ./urn { Bead, Memory, Urn, starting_beads, starting_beads_per_color }

pub const lanes = 5

pub type Seed = Int where 1 <= it <= 99_999_999

// `bead` is the position in the urn of the bead that was drawn for this tile.
pub data Tile { color: Color, bead: Size, is_touched: Bool = false }

// Tiles are numbered from 0, left to right and then row by row.
pub type Road {
  pub readonly seed: Seed,
  pub readonly remembered: Memory,
  pub readonly urn: Urn,
  pub readonly tiles: List<Tile>,
}
  // The urn holds its starting and remembered beads, and one bead of the same color for each tile
  // that's touched.
  claim @urn.beads.size == starting_beads + @remembered.size + @tiles.count(tile => tile.is_touched)
  claim every color: Color {
    @urn.count(color)
      == starting_beads_per_color
        + @remembered.count(bead => bead == color)
        + @tiles.count(tile => tile.is_touched and tile.color == color)
  }
  claim @urn.beads.count(bead => bead.tile is none) == starting_beads + @remembered.size
  claim every color: Color {
    @urn.beads.count(bead => bead.tile is none and bead.color == color)
      == starting_beads_per_color + @remembered.count(bead => bead == color)
  }
  // Each tile has the color of the bead that was drawn for it.
  claim every tile in @tiles {
    tile.bead < @urn.beads.size and @urn.beads[tile.bead].color == tile.color
  }
  // That bead was already in the urn, so it was there at the start or came from an earlier tile.
  claim every i, tile in @tiles {
    if @urn.beads[tile.bead].tile is some(parent) { parent < i }
  }
  // Each bead that wasn't there at the start names a touched tile of its own color, and each
  // touched tile is named by just one bead.
  claim every i, bead in @urn.beads {
    match bead.tile {
      none => i < starting_beads + @remembered.size
      some(parent) => i >= starting_beads + @remembered.size
        and parent < @tiles.size
        and @tiles[parent].is_touched
        and @tiles[parent].color == bead.color
    }
  }
  claim every i, tile in @tiles {
    @urn.beads.count(bead => bead.tile == some(i)) == Int(tile.is_touched)
  }
  claim every method { keeps_tiles(old self, self) and keeps_beads(old self, self) }
  claim every method { @remembered == old @remembered }

// No tile that has been laid is removed, recolored or credited to another bead, and none that was
// touched can be touched anew.
pub spec fn keeps_tiles(before: Road, after: Road) -> Bool {
  before.tiles.size <= after.tiles.size and every i, tile in before.tiles {
    after.tiles[i].color == tile.color
      and after.tiles[i].bead == tile.bead
      and (after.tiles[i].is_touched or not tile.is_touched)
  }
}

// Each bead that was in the urn is still in its place, with the same color and the same tile.
pub spec fn keeps_beads(before: Road, after: Road) -> Bool {
  before.urn.beads.size <= after.urn.beads.size
    and every i, bead in before.urn.beads { after.urn.beads[i] == bead }
}

pub fn Road.new(seed: Seed, remembered: Memory = []) -> Road {
  Road { seed, remembered, urn: Urn(remembered: remembered), tiles: [] }
}

// How many rows have been laid.
pub fn Road.rows(self) -> Size { @tiles.size / lanes }

pub fn Road.is_touched(self, number: Size) -> Bool {
  number < @tiles.size and @tiles[number].is_touched
}

// Picks one of `beads` beads for a tile, each equally likely. Every tile has a generator of its
// own, so its luck depends on nothing but the seed.
fn pick(seed: Seed, tile: Size, beads: Size) -> Size {
  require beads > 0
  claim result < beads

  var generator = random.stream(seed, tile)
  generator.below(beads)
}

// Draws a bead from the urn as it is now, lays a tile of that color, and puts the bead back.
pub fn Road.lay_tile(edit self) {
  spec drawn = pick(old @seed, old @tiles.size, old @urn.beads.size)
  claim @tiles == old @tiles + [Tile { color: @urn.beads[drawn].color, bead: drawn }]
  claim identical(@urn, old @urn) and @seed == old @seed

  bead = pick(@seed, @tiles.size, @urn.beads.size)
  @tiles.push(Tile { color: @urn.beads[bead].color, bead })
}

// The tiles from number `first` on were all drawn from the urn as it is now.
pub spec fn Road.is_freshly_drawn(self, first: Size) -> Bool {
  every i in first..@tiles.size { @tiles[i].bead == pick(@seed, i, @urn.beads.size) }
}

// Lays tiles until the road is `rows` long.
pub fn Road.extend_to(edit self, rows: Size) {
  claim @tiles.size == max(old @tiles.size, rows * lanes)
  claim @tiles[..old @tiles.size] == old @tiles
  claim every i in old @tiles.size..@tiles.size { not @tiles[i].is_touched }
  claim @is_freshly_drawn(old @tiles.size)
  claim identical(@urn, old @urn) and @seed == old @seed

  while @tiles.size < rows * lanes { @lay_tile() }
}

// Of all the picks that could be made, as many give a color as the urn's count of it says.
pub proof fn odds_match_counts(urn: Urn, color: Color) {
  claim range_list(0, urn.beads.size).count(at => urn.beads[at].color == color) == urn.count(color)
}

// Whichever of the first `count` tiles are asked about, the urn has as many beads from them as
// there are touched ones among them.
pub proof fn beads_match_touches(road: Road, count: Size, is_asked: fn(Int) -> Bool) {
  require count <= road.tiles.size
  claim road.urn.beads.count(bead => bead.tile is some(tile) and tile < count and is_asked(tile))
    == range_list(0, count).count(tile => road.tiles[tile].is_touched and is_asked(tile))

  if count > 0 {
    beads_match_touches(road, count - 1, is_asked)
    prove road.urn.beads.count(bead => bead.tile is some(tile) and tile < count and is_asked(tile))
      == road.urn.beads.count(
        bead => bead.tile is some(tile) and tile < count - 1 and is_asked(tile)
      )
        + if is_asked(count - 1) {
          road.urn.beads.count(bead => bead.tile == some(count - 1))
        } else {
          0
        }
  }
}

// Drops a bead of the tile's color into the urn, unless this tile has already done so.
pub fn Road.touch(edit self, number: Size) {
  require number < @tiles.size
  spec tile = old @tiles[number]
  claim if tile.is_touched {
    identical(self, old self)
  } else {
    @urn.beads == old @urn.beads + [Bead { color: tile.color, tile: number }]
  }

  claim @tiles.size == old @tiles.size and @seed == old @seed
  claim every i, was in old @tiles {
    @tiles[i] == Tile { ..was, is_touched: was.is_touched or i == number }
  }

  if @tiles[number].is_touched { return }
  @tiles[number].is_touched = true
  @urn.add(Bead { color: @tiles[number].color, tile: number })
}
