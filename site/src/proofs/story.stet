// The chart counts beads in the urn, and its claims count touched tiles. These show that they
// agree.
part of story

proof fn dropped_beads_match(road: Road, stretch: Stretch, color: Color) {
  claim road.urn.beads.count(bead => stretch.dropped(bead) and bead.color == color)
    == touched_in(road, stretch.from, stretch.to, color)

  beads_match_touches(
    road,
    road.tiles.size,
    i => stretch.from <= i / lanes < stretch.to and road.tiles.get(i)?.color == color,
  )
}

proof fn earlier_beads_match(
  road: Road,
  color: Color,
  stretch: Stretch,
  descends: [Bool],
  row: Size,
) {
  spec beads = road.urn.beads.filter(
    bead => bead.tile is none or (bead.tile is some(tile) and tile / lanes < row)
  )
  spec own = beads.filter(bead => bead.color == color)
  claim beads.size == starting_beads + road.remembered.size + touched(road, i => i / lanes < row)
  claim own.size
    == starting_beads_per_color
      + road.remembered.count(bead => bead == color)
      + touched_in(road, 0, row, color)
  claim own.count(bead => stretch.led_to(bead, descends))
    == traced_before(road, color, stretch, descends, row)

  laid = road.tiles.size
  beads_match_touches(road, laid, i => i / lanes < row)
  beads_match_touches(road, laid, i => 0 <= i / lanes < row and road.tiles.get(i)?.color == color)
  beads_match_touches(
    road,
    laid,
    i => i / lanes < row
      and road.tiles.get(i)?.color == color
      and (stretch.from <= i / lanes < stretch.to or descends.get(i) == true),
  )

  // The starting and remembered beads are counted apart from those that tiles dropped.
  prove beads.size
    == road.urn.beads.count(bead => bead.tile is none)
      + road.urn.beads.count(bead => bead.tile is some(tile) and tile / lanes < row)
  prove own.size
    == road.urn.beads.count(bead => bead.tile is none and bead.color == color)
      + road.urn.beads.count(
        bead => bead.tile is some(tile) and tile / lanes < row and bead.color == color
      )
}
