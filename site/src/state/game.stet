// The parish that's being walked, the copy of its charter that's open, and the player's circuit of
// it.
import ../making/parish { Parish }
import ../rules/aging { Feature }
import ../rules/diary { fresh_walk }
import ../rules/holes { Edition, holes_in }
import ../rules/reckoning { corners_walked }
import ../rules/walk { Help, Walk }

pub var current = Parish(1)  // This stands in until the address has been read.
pub var edition = Edition.fair
pub var circuit = fresh_walk(@current.bounds)

pub live holes = holes_in(@current.bounds.charter, @edition)

// Where her marks are, in the order that she beat them.
pub live corners = corners_walked(@circuit, @current.bounds)
pub live last_corner = @corners[@corners.size - 1]

pub fn begin(take place: Parish, opened: Edition, take walked: Walk) {
  @current = place
  @edition = opened
  @circuit = walked
}

pub fn feature(id: Int) -> Feature { @current.bounds.features[id] }

pub fn beat(id: Int) { @circuit.beat(id) }

pub fn take_back() { @circuit.take_back() }

pub fn accept_help(step: Int, given: Help) { @circuit.accept_help(step, given) }

pub fn give_up() { @circuit.give_up() }
