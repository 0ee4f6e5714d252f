// The whole charter, with what the player took each marker to be.
import ../drawing/overlays { pin_label }
import ../rules/wording { opening_of }
import ../state/game
import ./clause_words { ClauseWords }

pub view CharterSheet() {
  live charter = game.current.bounds.charter

  <p class="old-english" lang="ang">"Ðis sind þa landgemæru"</p>
  <h2>"The bounds of {game.current.name}"</h2>
  <p class="grant">"as King {game.current.king} granted them in the year {game.current.year}"</p>
  if game.edition == :worn and game.holes.is_empty() {
    <p class="spared">"The mice have spared this one."</p>
  }
  <ol class="clauses">
    <Line number={0}>{opening_of(@charter)}</Line>
    for step in 0..@charter.clauses.size {
      <Line number={step + 1}><ClauseWords step={step}/></Line>
    }
  </ol>
}

view Line(number: Int, children: view()) {
  live mark = game.circuit.marks.get(number)

  <li
    class.beaten={@mark is not none}
    aria-current={if number == game.circuit.marks.size { "step" }}
  >
    <span class="numeral" aria-hidden="true">{pin_label(number)}</span>
    <div>
      <p class="words">children()</p>
      if @mark is some(id) { <p class="gloss">{game.feature(id).title()}</p> }
    </div>
  </li>
}
