// A charter, which can't be made unless it keeps the rules.
import ./circuit { after, is_simple_loop, never_crosses }
import ./clause { Clause }
import ./land { Land, Landmark }
import ./point { Point }
import ./reading { means_only }

// Whether the clause fits the landmark numbered `target`, and no other that's in sight of `from`.
pub fn singles_out(clause: Clause, land: Land, from: Point, target: Int) -> Bool {
  claim result
    == (0 <= target < land.landmarks.size and every id in 0..land.landmarks.size {
      clause.fits(from, land.landmarks[id], land.ways) == (id == target)
    })

  claim result == means_only(clause, land, from, target)

  for id in 0..land.landmarks.size {
    if clause.fits(from, land.landmarks[id], land.ways) != (id == target) { return false }
  }

  0 <= target < land.landmarks.size
}

// `markers` are positions in the land's landmarks. Each has a corner, which is where it stands, and
// a clause, which leads on from it to the next. The last clause leads back to the first marker.
pub type Charter {
  pub readonly land: Land,
  pub readonly markers: List<Int>,
  pub readonly corners: List<Point>,
  pub readonly clauses: List<Clause>,
}
  claim @corners.size == @markers.size and @clauses.size == @markers.size
  claim every step in 0..@markers.size {
    0 <= @markers[step] < @land.landmarks.size
      and @corners[step] == @land.landmarks[@markers[step]].at
  }
  // Each clause fits exactly one landmark within sight of its marker, and that's the next marker.
  claim every step in 0..@markers.size {
    singles_out(@clauses[step], @land, @corners[step], @markers[after(step, @markers.size)])
  }
  // The same is true by the plain meaning of its words, whatever the code makes of them.
  claim every step in 0..@markers.size {
    means_only(@clauses[step], @land, @corners[step], @markers[(step + 1) % @markers.size])
  }
  // Taken in order, the markers form one closed loop that never crosses itself.
  claim is_simple_loop(@corners)

// Gives none if the markers and clauses would break a rule.
pub fn Charter.witnessed(
  take land: Land,
  take markers: List<Int>,
  take clauses: List<Clause>,
) -> Charter? {
  claim if result is some(made) {
    made.land == land and made.markers == markers and made.clauses == clauses
  }

  if clauses.size != markers.size { return none }
  if not markers.all(id => 0 <= id < land.landmarks.size) { return none }
  corners = markers.map(id => land.landmarks[id].at)
  if not is_simple_loop(corners) { return none }
  for step in 0..markers.size {
    if not singles_out(clauses[step], land, corners[step], markers[after(step, markers.size)]) {
      return none
    }
  }

  Charter { land, markers, corners, clauses }
}

// The landmark that a clause leads to.
pub fn Charter.target(self, step: Int) -> Int {
  claim if 0 <= step < @markers.size { result == @markers[(step + 1) % @markers.size] }

  @markers[after(step, @markers.size)]
}

// The loop goes round just once, so no two of its markers are the same or stand in the same place.
pub proof fn comes_to_nothing_twice(charter: Charter, one: Int, other: Int) {
  require 0 <= one < other < charter.markers.size
  claim charter.markers[one] != charter.markers[other]
  claim charter.corners[one] != charter.corners[other]

  never_crosses(charter.corners, one, other, 0, 0, 1)
}
