// Help for a player who is stuck.
import ../rules/lore { advice_on }
import ../rules/reckoning { first_mistake }
import ./game
import ./roaming

// Her marks up to the one that he last found fault with. He judges no others until he's asked
// again.
var faulted: List<Int> = []

live mistake = first_mistake(game.circuit, game.current.bounds)

pub live has_advised = game.circuit.help[game.circuit.step()] != :unaided

pub live words = what_he_says()

fn what_he_says() -> Text? {
  if @mistake is some(step) and @faulted == game.circuit.marks[..step + 2] {
    return "You went wrong at clause {step + 1}. Take back your marks as far as that one."
  }

  if not @has_advised { return none }
  advice_on(game.current.bounds.charter.clauses[game.circuit.step()])
}

// He points out a wrong mark first. Otherwise he gives advice, and after that he leads the way.
pub fn ask() {
  step = game.circuit.step()
  if @mistake is some(wrong_step) {
    @faulted = game.circuit.marks[..wrong_step + 2]
    game.accept_help(wrong_step, :told)
  } else if @has_advised {
    game.accept_help(step, :shown)
    roaming.walk_to(game.current.bounds.charter.target(step))
  } else {
    game.accept_help(step, :told)
  }
}

pub fn forget() { @faulted = [] }
