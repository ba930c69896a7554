import ../color { Color }
import ../picture/markings { marking }

// A small tile, with its color's marking.
pub view Swatch(color: Color) {
  <svg class="swatch" viewBox="0 0 1 1" aria-hidden="true" style.background-color={color.paint}>
    for i, line in marking(color) key i {
      <polyline points={line.map(((x, y)) => "{x},{1.03 - y}").join(" ")}/>
    }
  </svg>
}
