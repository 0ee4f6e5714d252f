// The player's own sketch of where she has been. It shows nothing that she hasn't walked, apart
// from the village and a dot for each thing in sight of her last mark.
import icons { Icon }
import ../drawing/overlays { Track, pin_label }
import ../drawing/paths { pairs, placed }
import ../rules/lookout { seen_from }
import ../rules/point { sight }
import ../rules/sketch { Frame }
import ../state/game
import ../state/roaming

var is_folded = false

pub view SketchMap() {
  live label = if @is_folded { "Unfold the sketch map" } else { "Fold the sketch map away" }

  <button
    class="plain slip sketch"
    class.folded={@is_folded}
    aria-label={@label}
    title={@label}
    on.click={@is_folded = not @is_folded}
  >
    if @is_folded {
      <Icon name={icons.compass}/>
    } else {
      <Sketch/>
      <span class="north">"N↑"</span>
      <Icon name={icons.x}/>
    }
  </button>
}

// A symbol is sized in hundredths of the frame, so it looks the same however far she has gone.
view Sketch() {
  live frame =
    Frame.fitted(game.last_corner, roaming.player.track + game.corners + [roaming.player.at()])
  live seen = seen_from(game.last_corner, game.current.bounds.features)

  <svg
    class="drawing"
    viewBox="{@frame.west} {@frame.north} {@frame.side} {@frame.side}"
    style.--hundredth={F64(@frame.side) / 100.0}
    aria-hidden="true"
  >
    <circle class="ring" cx={game.last_corner.x} cy={game.last_corner.y} r={sight}/>
    <g transform={placed(game.current.terrain.village)}>
      <path class="symbol church" d="M-4.5 3.5v-7.5l1.75-4l1.75 4v3h4.5l1.25 1.75v2.75z"/>
    </g>
    <Track places={roaming.player.track}/>
    <polyline class="walked" points={pairs(game.corners)}/>
    for id in @seen {
      <g transform={placed(game.feature(id).at)}><circle class="symbol seen" r="2"/></g>
    }
    for number, at in game.corners key number {
      <g class="mark" transform={placed(at)}>
        <g class="symbol"><circle r="5.5"/><text y="2.8">{pin_label(number)}</text></g>
      </g>
    }
    <g class="here" transform={placed(roaming.player.at())}><circle class="symbol" r="3"/></g>
  </svg>
}
