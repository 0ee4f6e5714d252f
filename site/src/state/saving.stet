// Saves the walk as it goes, and keeps it the latest while she's in it.
import ./game
import ./other_tabs
import ./roaming
import ./shared_diary
import ./visit

task save {
  restart on visit.number, game.edition, game.circuit, roaming.is_moving

  entry = visit.entry_shown() else return

  // Saving what another tab has just saved could overwrite its next move.
  if shared_diary.value.entry_for(entry.parish, entry.edition) != entry {
    // If this finds a move that the tab had missed, that takes the place of hers on the screen, and
    // the task runs again to save it.
    other_tabs.catch_up()
    shared_diary.keep(entry)
  }

  // Any sooner, and catching up would take the walk's older entry for another tab's move.
  other_tabs.note_as_known(entry)
  if roaming.is_moving { make_latest() }
}

// Back may bring the whole page out of the browser's cache, and then the address doesn't change.
task follow_return {
  loop {
    await Window.wait_for(["pageshow"])
    make_latest()
  }
}

// Has the bare address open this walk.
pub fn make_latest() {
  other_tabs.catch_up()
  entry = visit.entry_shown() else return
  is_latest = shared_diary.value.entries.last()?.is_for(entry.parish, entry.edition) else false
  if not is_latest { shared_diary.reopen(entry) }
}
