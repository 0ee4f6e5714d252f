// The keyboard's shortcuts.
import widgets/shortcuts { Command }
import ./game
import ./roaming
import ./shepherd

pub type Order = beat | take_back | ask

pub const all: List<Command<Order>> = [
  Command { id: Order.beat, label: "Beat this mark", keys: "b" },
  Command { id: Order.take_back, label: "Take back a mark", keys: "u" },
  Command { id: Order.ask, label: "Ask the shepherd", keys: "h" },
]

// Some layouts have one of these letters where a walking key is, and there it only walks.
fn order_for(event: KeyEvent) -> Order? {
  if roaming.is_walking_key(event) { return none }
  var listener = shortcuts.Listener()  // No shortcut has two keys, so there's nothing to remember.
  listener.press(event, all)
}

pub fn press(event: KeyEvent) {
  roaming.hold_key(event)

  // A key that's held a moment too long shouldn't take back the whole walk.
  if event.repeat or game.circuit.is_over { return }
  match order_for(event) else return {
    :beat => game.beat(roaming.nearby else return)
    :take_back => game.take_back()
    :ask => shepherd.ask()
  }
}
