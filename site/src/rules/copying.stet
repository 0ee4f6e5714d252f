// A copy leaves the heading out of a clause that runs along a way, so that she has to find the way.
import ./charter { Charter, singles_out }
import ./clause { Clause }
import ./guesses
import ./reading { as_copied, could_have_a_hole, means_only, settles_a_hole }

// A clause as it stands in the copy that has these holes. Its heading stays if it has a hole, or if
// the heading is needed to rule out a second landmark or a wrong guess at the hole before it.
pub fn copied_clause(charter: Charter, holes: [Int], step: Int) -> Clause {
  claim result == as_copied(charter, holes, step)

  // The harm to rule out is a clause with two answers, or a hole that can't be worked out.
  claim means_only(result, charter.land, charter.corners[step], charter.target(step))
  claim if step > 0 and holes.has(step - 1) and could_have_a_hole(charter, step - 1) {
    settles_a_hole(charter, step - 1, result)
  }

  written = charter.clauses[step]
  if written.via is not :along(_) or holes.has(step) { return written }
  terse = Clause { ..written, heading: none }
  if not singles_out(terse, charter.land, charter.corners[step], charter.target(step)) {
    return written
  }

  if step > 0 and holes.has(step - 1) and not guesses.settles_a_hole(charter, step - 1, terse) {
    return written
  }

  terse
}
