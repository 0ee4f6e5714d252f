// The whole parish, with the player's circuit laid over the true one, in any year since the
// charter.
import extra/zoomable { Zoom, Zoomable }
import ../drawing/landscape { Landscape }
import ../drawing/overlays { Pins, Track, TrueBounds, TrueNames }
import ../drawing/paths { pairs }
import ../making/lattice { map_yards }
import ../making/parish { today }
import ../rules/point { Point }
import ../state/game
import ../state/roaming

const margin = 330
const scale_for_names = 2.5  // Below this, a phone has room for only the markers' numbers.

pub view SurveyMap() {
  var year = today
  var zoom = framing(game.current.bounds.charter.corners + game.corners)

  <section id="stage" class="stage survey" aria-label="The walk is over" tabindex="-1">
    <div class="survey-frame">
      <Zoomable label="Your circuit over the true bounds" zoom={edit @zoom} fills wheel_zooms>
        <svg
          viewBox="0 0 {map_yards} {map_yards}"
          width={map_yards}
          height={map_yards}
          aria-hidden="true"
        >
          <Landscape parish={game.current} year={@year}>
            <TrueBounds corners={game.current.bounds.charter.corners}/>
            <Track places={roaming.player.track}/>
            <polygon class="walked" pathLength="1" points={pairs(game.corners)}/>
          </Landscape>
          <Pins places={game.corners}/>
          <g class.distant={@zoom.scale < scale_for_names} style.--zoom={@zoom.scale}>
            <TrueNames of={game.current.bounds.charter}/>
          </g>
        </svg>
      </Zoomable>
    </div>
    <footer>
      <ul class="key">
        <li class="true">"True bounds"</li>
        <li class="hers">"Your circuit"</li>
        <li class="steps">"Your steps"</li>
      </ul>
      <label class="centuries">
        <span>"Turn back the years"</span>
        <input
          type="range"
          aria-label="Turn back the years"
          min={game.current.year}
          max={today}
          value={edit @year}
        />
        <b>
          if @year == today { "Today" } else { "{@year}" }
        </b>
      </label>
    </footer>
  </section>
}

// The closest view that shows all of these places.
fn framing(places: [Point]) -> Zoom {
  (xs, ys) = (places.map(at => at.x).sorted(), places.map(at => at.y).sorted())
  (west, east, north, south) = (xs[0], xs[xs.size - 1], ys[0], ys[ys.size - 1])
  whole = F64(map_yards)
  Zoom.new(
    scale: whole / F64(max(east - west, south - north) + margin),
    x: F64(west + east) / 2.0 / whole,
    y: F64(north + south) / 2.0 / whole,
  )
}
