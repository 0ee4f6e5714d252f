// Keeps up with what she does to this walk in other tabs, so that a save here can't undo it.
import ../rules/diary { Entry }
import ./game
import ./shared_diary
import ./visit

// This walk's entry as this tab last took it up or saved a move in it. If the diary has another,
// that's from another tab.
var last_known: Entry? = none

// How many times another tab has changed the walk that was open in this one.
pub var changes = 0

pub fn note_as_known(entry: Entry?) { @last_known = entry }

// Takes an earlier value of `changes`.
pub fn is_unchanged_since(earlier: Int) -> Bool {
  catch_up()
  @changes == earlier
}

task follow_news {
  run while shared_diary.has_news

  catch_up()
}

// Takes in whatever other tabs have saved, whether or not this one has heard of it.
pub fn catch_up() {
  if not shared_diary.take_news() { return }
  saved = shared_diary.value.entry_for(visit.number else return, game.edition)
  if saved is some(entry) and entry != @last_known {
    @changes += 1
    visit.resume(entry)
    @last_known = entry
  } else if @last_known is some(known) and shared_diary.value.has_rubbed_out(known) {
    // She started this walk again elsewhere and then left it. That's a change, so a question about
    // it has to close. But there's no entry to take up, so the walk stays on the screen, and her
    // next move here saves it afresh. It's forgotten so that later news doesn't count it again.
    @changes += 1
    @last_known = none
  }
}
