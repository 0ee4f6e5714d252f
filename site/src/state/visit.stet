// Opens the parish that the address names, and saves each walk as it goes.
import router
import storage
import ../making/parish { Parish, ParishNumber, parish_count }
import ../rules/diary { Diary, Entry, fresh_walk }
import ./game
import ./roaming
import ./shepherd

live saved = storage.slot("walks", Diary {}, on.outside_change: catch_up())

// This is none only until the address has been read.
pub var number: ParishNumber? = none

// This parish's entry as this tab last read or saved it, which tells her moves here from those in
// another tab.
var last_known: Entry? = none

pub fn go_to(next: ParishNumber) {
  if next == @number { make_latest() }
  router.push("?parish={next}")
}

pub fn go_elsewhere() {
  go_to(((@number else 0) + Random.below(parish_count - 1)) % parish_count + 1)
}

pub fn start_again() { resume(game.current, none) }

task follow_address {
  restart on router.query("parish")

  if number_in_address() is some(asked) {
    resume(Parish(asked), @saved.value.entry_for(asked))
    @number = asked
    make_latest()
  } else {
    latest = ParishNumber.of(@saved.value.entries.last()?.parish else 0)
    router.replace("?parish={latest else (Random.below(parish_count) + 1)}")
  }
}

// Back may bring the whole page out of the browser's cache, and then the address doesn't change.
task follow_return {
  loop {
    await Window.wait_for(["pageshow"])
    make_latest()
  }
}

fn number_in_address() -> ParishNumber? {
  ParishNumber.of(try (try router.query("parish")).to_int())
}

fn resume(take place: Parish, entry: Entry?) {
  walked = entry?.replay(place.bounds) else fresh_walk(place.bounds)
  game.begin(place, walked)
  roaming.begin(entry?.track else [])
  shepherd.forget()
  @last_known = entry
}

fn entry_shown() -> Entry? {
  Entry {
    parish: try @number,
    marks: game.circuit.marks,
    help: game.circuit.help,
    is_over: game.circuit.is_over,
    track: roaming.player.track + [roaming.player.at()],
  }
}

task save {
  restart on @number, game.circuit, roaming.is_moving

  entry = entry_shown() else return
  @last_known = entry

  // Saving what another tab has just saved could overwrite its next move.
  if @saved.value.entry_for(entry.parish) != entry { @saved.change(it => it.keep(entry)) }
  if roaming.is_moving { make_latest() }
}

// Has the bare address open this parish.
fn make_latest() {
  @saved.read_again()
  entry = entry_shown() else return
  if @saved.value.entries.last()?.parish != entry.parish { @saved.change(it => it.reopen(entry)) }
}

// If she has moved in this parish in another tab, the next save here mustn't undo that.
fn catch_up() {
  entry = @saved.value.entry_for(@number else return) else return
  if entry != @last_known { resume(game.current, entry) }
}
