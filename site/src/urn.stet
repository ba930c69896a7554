// The urn that the road is drawn from. Beads go in, and never come out.
import ./color { Color }

pub const starting_beads_per_color = 3
pub const starting_beads = 4 * starting_beads_per_color
pub const remembered_beads = 12

// The beads that a leg of a tour remembers from the one before it. Other races have none.
pub type Memory = List<Color> where it.size <= remembered_beads

// `tile` is the number of the tile that dropped this bead. Starting and remembered beads have none.
pub data Bead { color: Color, tile: Size? = none }

// The beads are in the order that they went in.
pub type Urn { pub readonly beads: List<Bead> }
  claim @beads.size >= starting_beads

// The usual beads, followed by any that are remembered from an earlier leg of a tour.
pub fn Urn.new(remembered: Memory = []) -> Urn {
  claim result.beads.size == starting_beads + remembered.size
  claim every color: Color {
    result.count(color) == starting_beads_per_color + remembered.count(bead => bead == color)
  }

  claim every i, color in remembered { result.beads[starting_beads + i].color == color }
  claim every bead in result.beads { bead.tile is none }

  one_of_each: List<Bead> = [
    Bead { color: :red },
    Bead { color: :yellow },
    Bead { color: :green },
    Bead { color: :blue },
  ]
  Urn { beads: one_of_each + one_of_each + one_of_each + remembered.map(color => Bead { color }) }
}

pub fn Urn.add(edit self, bead: Bead) {
  claim @beads == old @beads + [bead]

  @beads.push(bead)
}

pub fn Urn.count(self, color: Color) -> Size {
  claim result == @beads.filter(bead => bead.color == color).size

  @beads.count(bead => bead.color == color)
}

// The chance of drawing this color, to the nearest percent.
pub fn Urn.percent(self, color: Color) -> Int {
  claim 2 * (result * @beads.size - 100 * @count(color)).abs() <= @beads.size

  percent_of(@count(color), @beads.size)
}

// The color with the most beads. In a tie, it's the first of them.
pub fn Urn.leader(self) -> Color {
  claim every color: Color { @count(color) <= @count(result) }

  var leader = Color.red
  for color in Color.all {
    if @count(color) > @count(leader) { leader = color }
  }

  leader
}

pub fn percent_of(part: Size, whole: Size) -> Int {
  require whole > 0
  claim 2 * (result * whole - 100 * part).abs() <= whole

  Int((200 * i128(part) + whole) / (2 * i128(whole)))
}
