// Where the mice have been at a charter. They leave a hole only where the next clause settles it.
// The scribe's clauses propose the holes, and then the map takes some away. guesses.stet judges one
// hole, and copying.stet gives the clause that would be printed below it.
import ./bounds { Bounds, reads_only_one_way }
import ./charter { Charter }
import ./copying { copied_clause }
import ./guesses
import ./reading { as_copied, could_go, could_have_a_hole, leads_on, rewards_a_wrong_guess }

// Which copy of a charter it is. `copy` is one of Stet's own words.
pub type Edition = fair | worn

// The steps whose clauses have holes, in order.
pub fn holes_in(charter: Charter, edition: Edition) -> List<Int> {
  claim every step in result { 0 <= step < charter.clauses.size - 1 }
  claim every index in 1..result.size { result[index - 1] < result[index] }
  spec proposed = proposed_holes(charter)
  claim every step in 0..charter.clauses.size - 1 {
    result.has(step)
      == (edition == :worn
        and proposed.has(step)
        and not rewards_a_wrong_guess(charter, step, as_copied(charter, proposed, step + 1)))
  }

  // The harm to rule out is a guess that passes her test, by the words and the map that she's
  // shown, and is then marked wrong.
  claim every step in result {
    not rewards_a_wrong_guess(charter, step, as_copied(charter, result, step + 1))
  }

  if edition == :fair { return [] }
  holes = proposed_holes(charter)
  holes.filter(step => {
    next = copied_clause(charter, holes, step + 1)
    not guesses.rewards_a_wrong_guess(charter, step, next)
  })
}

// Where holes would be if a way were just its list of places. The map only takes some of these
// away, so that a worn copy that has been sent or saved never gains a hole.
fn proposed_holes(charter: Charter) -> List<Int> {
  claim every step in result { 0 <= step < charter.clauses.size - 1 }
  claim every index in 1..result.size { result[index - 1] < result[index] }
  claim every step in 0..charter.clauses.size - 1 {
    result.has(step) == (not result.has(step - 1) and could_have_a_hole(charter, step))
  }

  var holes = List<Int>()
  for step in 0..charter.clauses.size - 1 {
    invariant every hole in holes { 0 <= hole < step }
    invariant every earlier in 0..step {
      holes.has(earlier) == (not holes.has(earlier - 1) and could_have_a_hole(charter, earlier))
    }

    next = charter.clauses[step + 1]
    if not holes.has(step - 1) and guesses.settles_a_hole(charter, step, next) { holes.push(step) }
  }

  holes
}

// The harm to rule out is a worn copy that has no answer, or two. Of all the circuits from the
// first marker, by anything that stands today, the true one fits it and no other does.
pub proof fn only_the_true_circuit_fits(bounds: Bounds, holes: [Int], circuit: [Int]) {
  require circuit.size == bounds.charter.markers.size and circuit[0] == bounds.charter.markers[0]
  require every id in circuit { 0 <= id < bounds.features.size }
  require holes == holes_in(bounds.charter, :worn)
  claim (circuit == bounds.charter.markers)
    == every step in 0..circuit.size { follows(bounds, holes, circuit, step) }

  if every step in 0..circuit.size { follows(bounds, holes, circuit, step) } {
    keeps_to_the_bounds(bounds, holes, circuit, circuit.size - 1)
  }
}

spec fn follows(bounds: Bounds, holes: [Int], circuit: [Int], step: Int) -> Bool {
  could_go(
    as_copied(bounds.charter, holes, step),
    holes.has(step),
    bounds.features[circuit[step]].at,
    bounds.features[circuit[(step + 1) % circuit.size]],
    bounds.charter.land.ways,
  )
}

// Each marker settles the next, by its own clause if that's whole, or else by the one after.
proof fn keeps_to_the_bounds(bounds: Bounds, holes: [Int], circuit: [Int], last: Int) {
  require circuit.size == bounds.charter.markers.size and circuit[0] == bounds.charter.markers[0]
  require every id in circuit { 0 <= id < bounds.features.size }
  require every hole in holes {
    0 <= hole < circuit.size - 1
      and not holes.has(hole + 1)
      and could_have_a_hole(bounds.charter, hole)
  }

  require every step in 0..circuit.size { follows(bounds, holes, circuit, step) }
  require 0 <= last < circuit.size
  claim every step in 0..=last { circuit[step] == bounds.charter.markers[step] }

  if last == 0 { return }
  keeps_to_the_bounds(bounds, holes, circuit, last - 1)
  prove follows(bounds, holes, circuit, last - 1) and follows(bounds, holes, circuit, last)
  if holes.has(last - 1) {
    prove leads_on(
      as_copied(bounds.charter, holes, last),
      bounds.charter.land,
      bounds.features[circuit[last]].at,
    )
  } else {
    reads_only_one_way(bounds, holes, last - 1, circuit[last])
  }
}
