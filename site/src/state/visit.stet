// The walk that's open in this tab, as a whole: it's put on the screen from a diary's entry, and
// read back as one. address.stet chooses the walk, saving.stet saves it, and other_tabs.stet keeps
// it up to date.
import ../making/parish { Parish, ParishNumber }
import ../rules/diary { Entry, fresh_walk }
import ../rules/holes { Edition }
import ./game
import ./roaming
import ./shepherd

// This is none only until the address has been read.
pub var number: ParishNumber? = none

pub fn open(parish: ParishNumber, edition: Edition, entry: Entry?) {
  show(Parish(parish), edition, entry)
  @number = parish
}

// Takes up a newer entry for the walk that's already open.
pub fn resume(take entry: Entry) { show(game.current, game.edition, entry) }

pub fn start_again() { show(game.current, game.edition, none) }

fn show(take place: Parish, edition: Edition, entry: Entry?) {
  walked = entry?.replay(place.bounds) else fresh_walk(place.bounds)
  game.begin(place, edition, walked)
  roaming.begin(entry?.track else [])
  shepherd.forget()
}

pub fn entry_shown() -> Entry? {
  Entry {
    parish: try @number,
    edition: game.edition,
    marks: game.circuit.marks,
    help: game.circuit.help,
    is_over: game.circuit.is_over,
    track: roaming.player.track + [roaming.player.at()],
  }
}
