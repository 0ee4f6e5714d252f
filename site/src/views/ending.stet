// The screen for when the walk is over.
import ../drawing/features { Vignette }
import ../rules/aging { trace_left_by }
import ../rules/reckoning { Reckoning, read_unaided, reckon }
import ../rules/walk { Help }
import ../rules/wording { sentence_of }
import ../state/address
import ../state/game
import ../state/questions
import ./survey_map { SurveyMap }

pub view Ending() {
  live tally = reckon(game.circuit, game.current.bounds)
  live holes_read = read_unaided(game.circuit, game.current.bounds.charter, game.holes)

  <TapShield/>
  <SurveyMap/>
  <aside class="sheet">
    <h2>{verdict(@tally)}</h2>
    <p class="grant">"The parish of {game.current.name} has {@tally.acres} acres."</p>
    <p class="grant">"You walked the {game.edition.name} copy."</p>
    <dl class="tally">
      <div><dt>"markers found"</dt><dd>"{@tally.found} of {@tally.sought}"</dd></div>
      if not game.holes.is_empty() {
        <div><dt>"holes read unaided"</dt><dd>"{@holes_read} of {game.holes.size}"</dd></div>
      }
      <div><dt>"acres given away"</dt><dd>"{@tally.acres_lost}"</dd></div>
      <div><dt>"acres taken from neighbours"</dt><dd>"{@tally.acres_taken}"</dd></div>
    </dl>
    <div class="row onward">
      <button class="primary" on.click={address.go_elsewhere(game.edition)}>
        "Walk another parish"
      </button>
      <button on.click={questions.ask_to_start_again()}>"Walk it again"</button>
      if game.edition == :fair {
        <button on.click={address.go_elsewhere(:worn)}>"Try a worn charter"</button>
      }
    </div>
    <ol class="clauses answers">
      for step in 0..@tally.sought { <Answer step={step}/> }
    </ol>
  </aside>
}

// Takes the rest of a double tap that brought up this screen. Stet's own guard counts from the
// first tap, and a slow phone spends all that time drawing. So this counts from when the screen is
// seen.
view TapShield() {
  var is_up = true

  task lower {
    // The second frame begins only once the first has been painted.
    for _ in 0..2 { _ = await Window.next_frame() }
    await sleep(500ms)
    @is_up = false
  }

  if @is_up { <div class="tap-shield"></div> }
}

fn verdict(tally: Reckoning) -> Text {
  if tally.found == tally.sought { return "The bounds are truly beaten" }
  if tally.found * 4 >= tally.sought * 3 { return "Near enough for the vicar" }
  if tally.found * 3 >= tally.sought { return "The neighbours will go to law" }
  "The parish has been mislaid"
}

// One marker as it was and as it is, and what the player made of it.
view Answer(step: Int) {
  live charter = game.current.bounds.charter
  live target = @charter.target(step)
  live kind = @charter.land.landmarks[@target].kind
  live beaten = game.circuit.marks.get(step + 1)

  <li>
    <Vignette thing={trace_left_by(@kind, :endured)}/>
    <Vignette thing={game.feature(@target).trace}/>
    <div>
      <p class="words"><b>"{step + 1}. The {@kind.words}"</b></p>
      if game.holes.has(step) {
        <p class="was-hole">
          <span class="badge">"Hole"</span>" "
          <span class="whole-clause">{sentence_of(@charter, @charter.clauses[step], step)}</span>
        </p>
      }
      <p class="now">{game.feature(@target).title()}</p>
      <p class="outcome" class.found={@beaten == @target}>
        {outcome(@beaten, @target, game.circuit.help[step])}
      </p>
    </div>
  </li>
}

fn outcome(beaten: Int?, target: Int, help: Help) -> Text {
  id = beaten else return "Not reached"
  if id == target { return credit_for(help) }
  yards = game.feature(id).at.distance_to(game.feature(target).at).to_fixed(0)
  "You beat “{game.feature(id).title()}”, {yards} yards off"
}

table credit_for(help: Help) -> Str {
  :unaided => "Found"
  :told    => "Found, with advice"
  :shown   => "The shepherd led you to it"
}
