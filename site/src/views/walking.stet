// The screen for the walk itself.
import icons { Icon }
import ../drawing/features { Vignette }
import ../rules/clause { is_in_sight }
import ../rules/description { describe }
import ../rules/point { sight }
import ../state/game
import ../state/questions
import ../state/roaming
import ../state/shepherd
import ./charter_sheet { CharterSheet }
import ./clause_words { ClauseWords }
import ./close_view { CloseView, yards_spanned }
import ./look_around { LookAround }
import ./sketch_map { SketchMap }

pub view Walking() {
  live has_strayed = not game.last_corner.is_within(sight, roaming.player.at())

  <section
    id="stage"
    class="stage walk"
    aria-label="The walk"
    tabindex="-1"
    style.--yards-spanned={yards_spanned}
  >
    <CloseView/>
    <div class="overhead"><CurrentClause/></div>
    <div class="underfoot" aria-live="polite">
      if roaming.nearby is some(id) {
        <CloseLook id={id}/>
      } else if roaming.player.goal is none and game.circuit.is_homeward() {
        <div class="slip prompt">
          <p>"Only the way home is left."</p>
          <GoHome/>
        </div>
      } else if roaming.player.goal is none and @has_strayed {
        <div class="slip prompt">
          <p>"You're out of sight of your last mark."</p>
          <button on.click={roaming.walk_to(game.circuit.last_mark())}>"Go back to it"</button>
        </div>
      }
    </div>
    <SketchMap/>
  </section>
  <aside class="sheet">
    <CharterSheet/>
    <LookAround/>
    <button class="ghost small give-up" on.click={questions.ask_to_give_up()}>
      "Give up and see the bounds"
    </button>
  </aside>
}

view CurrentClause() {
  live step = game.circuit.step()
  live is_at_hole = game.holes.has(@step) and not shepherd.has_advised

  // On a short phone she may have scrolled down to beat a mark.
  task show_new_clause {
    restart on @step

    Window.scroll_into_view("banner")
  }

  <div id="banner" class="slip banner">
    <div role="status">
      <p class="clause"><ClauseWords step={@step}/></p>
      if @is_at_hole { <p class="next-clause"><ClauseWords step={@step + 1}/></p> }
    </div>
    <div aria-live="polite">
      if shepherd.words is some(said) { <p class="advice">"“{said}”"</p> }
    </div>
    <div class="row">
      <span class="progress">"Clause {@step + 1} of {game.circuit.help.size}"</span>
      <button class="ghost small end" disabled={@step == 0} on.click={game.take_back()}>
        <Icon name={icons.undo_2}/>"Take back"
      </button>
      <button class="ghost small" on.click={shepherd.ask()}>
        <Icon name={icons.message_circle}/>
        if shepherd.has_advised { "Have him lead" } else { "Ask the shepherd" }
      </button>
    </div>
  </div>
}

view CloseLook(id: Int) {
  live seen = game.feature(id)

  <div class="slip close-look">
    <Vignette thing={@seen.trace}/>
    <div>
      <h2>{@seen.title()}</h2>
      <p class="description">{describe(@seen.trace)}</p>
      if remark_on(id) is some(remark) { <p class="remark">{remark}</p> }
    </div>
    if game.circuit.can_beat(id) {
      <button class="primary" on.click={game.beat(id)}>
        if game.circuit.is_homeward() { "Close the circuit" } else { "Beat this mark" }
      </button>
    } else if game.circuit.is_homeward() {
      <GoHome/>
    }
  </div>
}

view GoHome() {
  <button on.click={roaming.walk_to(game.circuit.marks[0])}>"Go to the start"</button>
}

// These say only what she could know herself, and never whether she's right.
fn remark_on(id: Int) -> Text? {
  seen = game.feature(id)
  number = game.circuit.marks.find(id)
  if number == 0 {
    return "This was the {(try seen.trace.was).words}, where the bounds begin and end."
  }

  if number is some(clause) { return "You beat this for clause {clause}." }
  if game.circuit.is_homeward() { return "The last clause leads back to where you began." }
  if not is_in_sight(game.last_corner, seen.at) { return "This is out of sight of your last mark." }
  none
}
