// The charter's sentences, and what can be read of them in a copy that may have holes.
import ./charter { Charter }
import ./clause { Clause }
import ./copying { copied_clause }
import ./walk { Help }

pub fn opening_of(charter: Charter) -> Text {
  "First at the {charter.land.landmarks[charter.markers[0]].kind.words}."
}

// The whole sentence for a clause at this step. The caller says which clause, since a copy's may
// lack a heading that the scribe's has.
pub fn sentence_of(charter: Charter, clause: Clause, step: Int) -> Text {
  if step == charter.clauses.size - 1 {
    return "{outset("And so", clause)}{destination(clause)}, where it began."
  }

  "{outset(link_before(step), clause)}{destination(clause)}."
}

// How any clause but the closing one begins.
fn link_before(step: Int) -> Str { ["Then", "From there", "Thence", "And on"][step % 4] }

// The part of a sentence that a hole leaves, such as "Thence north ".
fn outset(link: Str, clause: Clause) -> Text {
  if clause.heading is some(point) { "{link} {point.word} " } else { "{link} " }
}

// The part that a hole takes, such as "along the ditch to the old thorn".
fn destination(clause: Clause) -> Text {
  match clause.via {
    :anywhere => "to the {clause.kind.words}"
    :along(course) => "along the {course.old_name()} to the {clause.kind.words}"
    :on(course) => "to the {clause.kind.words} on the {course.old_name()}"
  }
}

// An empty hole holds nothing of what it took, so a view that draws one can't give that away.
pub type Wording = whole(Text) | holed(before: Text) | filled(before: Text, added: Text)

// `help` is what the shepherd has given with this clause.
pub fn wording_of(charter: Charter, holes: [Int], step: Int, help: Help) -> Wording {
  claim (result is :whole(_)) == not holes.has(step)
  claim (result is :holed(_)) == (holes.has(step) and help == :unaided)
  claim if result is :whole(words) {
    words == sentence_of(charter, copied_clause(charter, holes, step), step)
  }

  // A hole that's filled in reads as the scribe wrote it. The closing clause never has one.
  claim if result is :filled(before, added) and step < charter.clauses.size - 1 {
    before + added == sentence_of(charter, charter.clauses[step], step)
  }

  clause = copied_clause(charter, holes, step)
  if not holes.has(step) { return :whole(sentence_of(charter, clause, step)) }
  left = outset(link_before(step), clause)
  if help == :unaided { :holed("{left}to ") } else { :filled(left, "{destination(clause)}.") }
}

// The harm to rule out is a hole that hints at what it took. It reads the same in any two charters
// that have the same heading there, whatever their markers and ways.
pub proof fn a_hole_tells_nothing(one: Charter, other: Charter, holes: [Int], step: Int) {
  require 0 <= step < min(one.clauses.size, other.clauses.size) and holes.has(step)
  require one.clauses[step].heading == other.clauses[step].heading
  claim wording_of(one, holes, step, :unaided) == wording_of(other, holes, step, :unaided)
}
