// Opens the parish and the copy that the address names, and saves each walk as it goes.
import router
import storage
import ../making/parish { Parish, ParishNumber, parish_count }
import ../rules/diary { Diary, Entry, fresh_walk }
import ../rules/holes { Edition }
import ./game
import ./roaming
import ./shepherd

live saved = storage.slot("walks", Diary {}, on.outside_change: catch_up())

// This is none only until the address has been read.
pub var number: ParishNumber? = none

// This walk's entry as this tab last read or saved it, which tells her moves here from those in
// another tab.
var last_known: Entry? = none

// How many times another tab has changed the walk that was open in this one.
pub var changes_elsewhere = 0

pub fn go_to(next: ParishNumber, edition: Edition) {
  if next == @number and edition == game.edition { make_latest() }
  router.push(address_of(next, edition))
}

pub fn go_elsewhere(edition: Edition) {
  go_to(((@number else 0) + Random.below(parish_count - 1)) % parish_count + 1, edition)
}

pub fn start_again() { resume(game.current, game.edition, none) }

// Takes an earlier `changes_elsewhere`. News from another tab may be late, so this looks for
// itself.
pub fn is_unchanged_since(changes: Int) -> Bool {
  @saved.read_again()
  @changes_elsewhere == changes
}

task follow_address {
  restart on router.query("parish"), edition_in_address()

  if number_in_address() is some(asked) {
    edition = edition_in_address()
    resume(Parish(asked), edition, @saved.value.entry_for(asked, edition))
    @number = asked
    make_latest()
  } else if @saved.value.entries.last() is some(latest)
      and ParishNumber.of(latest.parish) is some(parish) {
    router.replace(address_of(parish, latest.edition))
  } else {
    router.replace(address_of(Random.below(parish_count) + 1, :fair))
  }
}

// Back may bring the whole page out of the browser's cache, and then the address doesn't change.
task follow_return {
  loop {
    await Window.wait_for(["pageshow"])
    make_latest()
  }
}

fn number_in_address() -> ParishNumber? {
  ParishNumber.of(try (try router.query("parish")).to_int())
}

fn edition_in_address() -> Edition {
  if router.query("copy") == "worn" { :worn } else { :fair }
}

fn address_of(parish: ParishNumber, edition: Edition) -> Href {
  match edition {
    :fair => "?parish={parish}"
    :worn => "?parish={parish}&copy=worn"
  }
}

fn resume(take place: Parish, edition: Edition, entry: Entry?) {
  walked = entry?.replay(place.bounds) else fresh_walk(place.bounds)
  game.begin(place, edition, walked)
  roaming.begin(entry?.track else [])
  shepherd.forget()
  @last_known = entry
}

fn entry_shown() -> Entry? {
  Entry {
    parish: try @number,
    edition: game.edition,
    marks: game.circuit.marks,
    help: game.circuit.help,
    is_over: game.circuit.is_over,
    track: roaming.player.track + [roaming.player.at()],
  }
}

task save {
  restart on @number, game.edition, game.circuit, roaming.is_moving

  entry = entry_shown() else return

  // Saving what another tab has just saved could overwrite its next move.
  if @saved.value.entry_for(entry.parish, entry.edition) != entry {
    @saved.change(it => it.keep(entry))
  }

  // This comes after the save, which may first catch up with what other tabs have saved.
  @last_known = entry
  if roaming.is_moving { make_latest() }
}

// Has the bare address open this walk.
fn make_latest() {
  @saved.read_again()
  entry = entry_shown() else return
  is_latest = @saved.value.entries.last()?.is_for(entry.parish, entry.edition) else false
  if not is_latest { @saved.change(it => it.reopen(entry)) }
}

// If she has moved in this walk in another tab, the next save here mustn't undo that.
fn catch_up() {
  entry = @saved.value.entry_for(@number else return, game.edition)
  if entry is not none and entry != @last_known {
    @changes_elsewhere += 1
    resume(game.current, game.edition, entry)
  } else if @last_known is some(known) and @saved.value.has_rubbed_out(known) {
    @changes_elsewhere += 1
    @last_known = none
  }
}
