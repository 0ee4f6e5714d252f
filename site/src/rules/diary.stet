// The walks that are kept between visits.
import json { Json }
import ./bounds { Bounds }
import ./holes { Edition }
import ./point { Point }
import ./walk { Help, Walk }

const most_walks = 20

// `track` ends where she's standing. Walks that were saved before there were worn copies have no
// `edition`.
pub data Entry {
  parish: Int,
  edition: Edition = :fair,
  marks: List<Int>,
  help: List<Help>,
  is_over: Bool,
  track: List<Point>,
}

// Whether she has done anything in this copy, besides opening it.
fn Entry.is_begun(self) -> Bool {
  @marks.size > 1
    or @is_over
    or @help.any(given => given != :unaided)
    or @track.any(at => at != @track[0])
}

pub fn Entry.is_for(self, parish: Int, edition: Edition) -> Bool {
  claim result == (@parish == parish and @edition == edition)

  (@parish, @edition) == (parish, edition)
}

// There's at most one entry for each copy of each parish, and the one that she last opened or moved
// in is last.
pub data Diary { entries: List<Entry> = [] }
pub Diary is Json

pub fn Diary.entry_for(self, parish: Int, edition: Edition) -> Entry? {
  claim if result is some(found) { found.parish == parish and found.edition == edition }

  @entries.last_where(it => it.is_for(parish, edition))
}

// A walk that she starts again leaves no entry once she moves on. Nor does one that newer walks
// have crowded out, but then the diary is full.
pub fn Diary.has_rubbed_out(self, walk: Entry) -> Bool {
  walk.is_begun()
    and @entry_for(walk.parish, walk.edition) is none
    and @entries.count(it => it.is_begun()) < most_walks
}

// A copy that she has only opened is noted until the next entry comes, and isn't one of the
// twenty walks.
pub fn Diary.keep(edit self, entry: Entry) {
  // This entry goes last. The other walks stay as they were, apart from the oldest when there would
  // be more than twenty.
  spec others =
    (old @entries).filter(it => not it.is_for(entry.parish, entry.edition) and it.is_begun())
  spec dropped = if entry.is_begun() { max(others.size - 19, 0) } else { 0 }
  claim @entries == others[dropped..] + [entry]

  // The harm to rule out is losing another walk, even this parish's other copy, while there's room
  // for it or when she has only opened this one.
  claim if others.size < 20 or not entry.is_begun() {
    every walk in others { @entries.has(walk) }
  }

  @put_last(entry)
  if entry.is_begun() and @entries.size > most_walks {
    @entries.remove_range(0, @entries.size - most_walks)
  }
}

// Makes a walk the latest. `shown` stands in only if nothing is saved there, since the tab that
// shows it may be out of date. That may leave more than twenty, until her next move.
pub fn Diary.reopen(edit self, shown: Entry) {
  // What's saved for this walk goes last, unchanged, and the other walks stay as they were.
  spec saved = (old @entries).last_where(it => it.is_for(shown.parish, shown.edition))
  spec others =
    (old @entries).filter(it => not it.is_for(shown.parish, shown.edition) and it.is_begun())
  claim @entries == others + [saved else shown]

  // The harm to rule out is that opening one walk costs her another, however many are saved.
  claim every walk in others { @entries.has(walk) }

  @put_last(@entry_for(shown.parish, shown.edition) else shown)
}

fn Diary.put_last(edit self, entry: Entry) {
  @entries.retain(it => not it.is_for(entry.parish, entry.edition) and it.is_begun())
  @entries.push(entry)
}

// Whether a walk starts at the first marker, has room for each clause, and names only real
// features.
spec fn belongs_in(walk: Walk, place: Bounds) -> Bool {
  walk.marks[0] == place.charter.markers[0]
    and walk.help.size == place.charter.clauses.size
    and every id in walk.marks { 0 <= id < place.features.size }
}

pub fn fresh_walk(place: Bounds) -> Walk {
  claim belongs_in(result, place) and result.marks.size == 1 and not result.is_over

  Walk(place.charter.markers[0], place.charter.clauses.size)
}

// Saved text can be edited, so this goes through the walk again and drops what makes no sense.
pub fn Entry.replay(self, place: Bounds) -> Walk {
  claim belongs_in(result, place)

  var replayed = fresh_walk(place)
  for id in @marks {
    if 0 <= id < place.features.size { replayed.beat(id) }
  }

  for step, given in @help {
    if step < replayed.help.size { replayed.accept_help(step, given) }
  }

  if @is_over { replayed.give_up() }
  replayed
}
