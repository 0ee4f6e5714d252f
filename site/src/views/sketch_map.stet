// The player's own sketch of where she has been. It shows nothing that she hasn't walked, apart
// from the village.
import ../drawing/overlays { Track }
import ../drawing/paths { pairs, placed }
import ../making/lattice { map_yards }
import ../state/game
import ../state/roaming

pub view SketchMap() {
  <svg class="slip sketch" viewBox="0 0 {map_yards} {map_yards}" aria-hidden="true">
    <path class="needle" d="M190 90l75 260l-75-60l-75 60z"/>
    <text x="190" y="560">"N"</text>
    <path
      class="church"
      transform={placed(game.current.terrain.village)}
      d="M-90 70v-150l35-80l35 80v60h90l25 35v55z"
    />
    <Track places={roaming.player.track}/>
    <polyline class="walked" points={pairs(game.corners)}/>
    for number, at in game.corners key number { <circle class="mark" cx={at.x} cy={at.y} r="36"/> }
    <circle class="here" transform={placed(roaming.player.at())} r="48"/>
  </svg>
}
