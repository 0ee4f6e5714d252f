// What can be read of a clause, in a copy that may have holes.
import ./charter { Charter, link_before }
import ./copying { copied_clause }
import ./walk { Help }

// An empty hole holds nothing of what it took, so a view that draws one can't give that away.
pub type Wording = whole(Text) | holed(before: Text) | filled(before: Text, added: Text)

// `help` is what the shepherd has given with this clause.
pub fn wording_of(charter: Charter, holes: [Int], step: Int, help: Help) -> Wording {
  claim (result is :whole(_)) == not holes.has(step)
  claim (result is :holed(_)) == (holes.has(step) and help == :unaided)
  claim if result is :whole(words) {
    words == charter.sentence_for(copied_clause(charter, holes, step), step)
  }

  if not holes.has(step) {
    return :whole(charter.sentence_for(copied_clause(charter, holes, step), step))
  }

  heading = if charter.clauses[step].heading is some(point) { "{point.word} " } else { "" }
  outset = "{link_before(step)} {heading}"
  if help == :unaided { return :holed("{outset}to ") }
  :filled(outset, charter.sentence(step).strip_prefix(outset) else panic("it begins that way"))
}

// The harm to rule out is a hole that hints at what it took. It reads the same in any two charters
// that have the same heading there, whatever their markers and ways.
pub proof fn a_hole_tells_nothing(one: Charter, other: Charter, holes: [Int], step: Int) {
  require 0 <= step < min(one.clauses.size, other.clauses.size) and holes.has(step)
  require one.clauses[step].heading == other.clauses[step].heading
  claim wording_of(one, holes, step, :unaided) == wording_of(other, holes, step, :unaided)
}
