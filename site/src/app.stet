import ./drawing/landscape { Landscape }
import ./making/lattice { map_yards }
import ./making/parish { Parish, today }

var shown = Parish(2)

view Page() {
  <svg viewBox="0 0 {map_yards} {map_yards}" role="img" aria-label="The parish">
    <Landscape parish={@shown} year={today}/>
  </svg>
}
