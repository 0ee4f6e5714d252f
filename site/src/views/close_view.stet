// The country round the walker, who stays in the middle while the land slides under her.
import ../drawing/figure { Figure }
import ../drawing/landscape { Landscape }
import ../drawing/overlays { Pins, SightRing }
import ../drawing/paths { pair, pairs }
import ../making/lattice { map_yards }
import ../making/parish { today }
import ../state/game
import ../state/roaming

// The view's width and height add up to this many yards, so a bigger window shows about the same
// ground, larger. The stage passes it to stage.css, which draws to that scale.
pub const yards_spanned = 1100.0

// How many yards east and south of the walker the pointer is.
fn yards_from_walker(event: PointerEvent) -> (F64, F64) {
  yard = (event.width + event.height) / yards_spanned
  ((event.x - event.width / 2.0) / yard, (event.y - event.height / 2.0) / yard)
}

fn press(event: PointerEvent) {
  if event.button != 0 { return }
  (east, south) = yards_from_walker(event)
  roaming.press_pointer(event.id, east, south)
}

fn drag(event: PointerEvent) {
  (east, south) = yards_from_walker(event)
  roaming.move_pointer(event.id, east, south)
}

fn percent(yards: F64) -> F64 { (yards * 100.0 / F64(map_yards)).round_to(3) }

pub view CloseView() {
  live left = -percent(roaming.player.x)
  live top = -percent(roaming.player.y)

  <div
    class="close-view"
    role="img"
    aria-label="The country round you"
    on.pointerdown={press(event)}
    on.pointermove={drag(event)}
    on.pointerup={roaming.release_pointer(event.id)}
    on.pointercancel={roaming.release_pointer(event.id)}
  >
    // Sliding a whole layer saves the browser from painting the map again for each frame. It
    // slides by whole pixels, or it would blur.
    <div
      class="land"
      data-walker={pair(roaming.player.at())}
      style.transform="translate(round({@left}%, 1px), round({@top}%, 1px))"
      style.width="calc({map_yards} * var(--yard))"
    >
      <Land/>
    </div>
    // A new key starts her swing of the wand.
    <Figure
      key={game.circuit.step()}
      is_walking={roaming.is_moving}
      faces_west={roaming.player.faces_west}
    />
  </div>
}

view Land() {
  <svg viewBox="0 0 {map_yards} {map_yards}">
    <Landscape parish={game.current} year={today} viewpoint={game.last_corner}>
      <SightRing from={game.last_corner}/>
    </Landscape>
  </svg>
  <svg class="overlay" viewBox="0 0 {map_yards} {map_yards}">
    <polyline class="walked" points={pairs(game.corners)}/>
    <Pins places={game.corners}/>
  </svg>
}
