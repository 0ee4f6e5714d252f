// A clause as it stands in the copy that's open.
import ../rules/wording { wording_of }
import ../state/game

pub view ClauseWords(step: Int) {
  live wording = wording_of(game.current.bounds.charter, game.holes, step, game.circuit.help[step])

  match @wording {
    :whole(words) => "{words}"
    :holed(before) => {
      "{before}"
      <Hole/>
      "."
    }
    :filled(before, added) => {
      "{before}"
      <ins class="later-hand">{added}</ins>
    }
  }
}

pub view Hole() {
  <span class="hole">
    <span aria-hidden="true">"["</span>"words lost"<span aria-hidden="true">"]"</span>
  </span>
}
