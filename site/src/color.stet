// The four colors that beads and tiles come in.

pub table Color | label: Str | effect: Str   | paint: Literal {
  red           | "Red"      | "is fast"     | "#ff5468"
  yellow        | "Yellow"   | "bounces"     | "#ffcb3d"
  green         | "Green"    | "grips"       | "#2fcf8b"
  blue          | "Blue"     | "is slippery" | "#4aa8ff"
}
