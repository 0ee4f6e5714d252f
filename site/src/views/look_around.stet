// What's in sight, in words, for someone who can't use the map or would sooner read.
import ../rules/heading { Heading }
import ../rules/lookout { seen_from }
import ../state/game
import ../state/roaming

pub view LookAround() {
  <details id="look-around" class="look-around" on.toggle={Window.scroll_into_view("look-around")}>
    <summary>"In sight of your last mark"</summary>
    <ul>
      for id in seen_from(game.last_corner, game.current.bounds.features) {
        <li><button class="link" on.click={go_to(id)}>{directions_to(id)}</button></li>
      }
    </ul>
  </details>
}

fn heading_to(id: Int) -> Heading { Heading.between(game.last_corner, game.feature(id).at) }

fn yards_to(id: Int) -> Int {
  game.last_corner.distance_to(game.feature(id).at).round().to_int_clamped()
}

fn directions_to(id: Int) -> Text {
  seen = game.feature(id)
  ways = game.current.bounds.charter.land.ways.filter(way => way.through.has(seen.at))
  beside = ways.map(way => " on {way.course.new_name()}").join(" and")
  "{seen.title()}{beside}, {yards_to(id)} yards {heading_to(id).word}"
}

fn go_to(id: Int) {
  roaming.walk_to(id)
  Window.focus("stage")
  Window.scroll_into_view("stage")
}
