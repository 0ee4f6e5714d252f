// The whole charter, with what the player took each marker to be.
import ../drawing/overlays { pin_label }
import ../state/game

pub view CharterSheet() {
  live charter = game.current.bounds.charter

  <p class="old-english" lang="ang">"Ðis sind þa landgemæru"</p>
  <h2>"The bounds of {game.current.name}"</h2>
  <p class="grant">"as King {game.current.king} granted them in the year {game.current.year}"</p>
  <ol class="clauses">
    <Line number={0} words={@charter.opening()}/>
    for step in 0..@charter.clauses.size {
      <Line number={step + 1} words={@charter.sentence(step)}/>
    }
  </ol>
}

view Line(number: Int, words: Str) {
  live mark = game.circuit.marks.get(number)

  <li
    class.beaten={@mark is not none}
    aria-current={if number == game.circuit.marks.size { "step" }}
  >
    <span class="numeral" aria-hidden="true">{pin_label(number)}</span>
    <div>
      <p class="words">{words}</p>
      if @mark is some(id) { <p class="gloss">{game.feature(id).title()}</p> }
    </div>
  </li>
}
