// Where the mice have been at a charter. They leave a hole only where the next clause settles it.
import ./bounds { Bounds, reads_only_one_way }
import ./charter { Charter }
import ./clause { Clause, is_in_sight }
import ./copying { copied_clause }
import ./heading { Heading }
import ./point { Point }
import ./reading {
  as_copied, could_go, deserves_a_hole, hole_could_mean, leads_on, rewards_a_wrong_guess,
  settles_a_hole,
}

// Which copy of a charter it is. `copy` is one of Stet's own words.
pub type Edition = fair | worn

// The steps whose clauses have holes, in order.
pub fn holes_in(charter: Charter, edition: Edition) -> List<Int> {
  claim every step in result { 0 <= step < charter.clauses.size - 1 }
  claim every index in 1..result.size { result[index - 1] < result[index] }
  spec proposed = proposed_holes(charter)
  claim every step in 0..charter.clauses.size - 1 {
    result.has(step)
      == (edition == :worn
        and proposed.has(step)
        and not rewards_a_wrong_guess(charter, step, as_copied(charter, proposed, step + 1)))
  }

  // The harm to rule out is a guess that passes her test, by the words and the map that she's
  // shown, and is then marked wrong.
  claim every step in result {
    not rewards_a_wrong_guess(charter, step, as_copied(charter, result, step + 1))
  }

  if edition == :fair { return [] }
  holes = proposed_holes(charter)
  holes.filter(step => not misleads(charter, step, copied_clause(charter, holes, step + 1)))
}

// Where holes would be if a way were just its list of places. The map only takes some of these
// away, so that a worn copy that has been sent or saved never gains a hole.
fn proposed_holes(charter: Charter) -> List<Int> {
  claim every step in result { 0 <= step < charter.clauses.size - 1 }
  claim every index in 1..result.size { result[index - 1] < result[index] }
  claim every step in 0..charter.clauses.size - 1 {
    result.has(step) == (not result.has(step - 1) and deserves_a_hole(charter, step))
  }

  var holes = List<Int>()
  for step in 0..charter.clauses.size - 1 {
    invariant every hole in holes { 0 <= hole < step }
    invariant every earlier in 0..step {
      holes.has(earlier) == (not holes.has(earlier - 1) and deserves_a_hole(charter, earlier))
    }

    if not holes.has(step - 1) and can_be_worked_out(charter, step, charter.clauses[step + 1]) {
      holes.push(step)
    }
  }

  holes
}

// Whether a hole here would leave a choice, and the next clause would rule out every wrong guess.
pub fn can_be_worked_out(charter: Charter, step: Int, next: Clause) -> Bool {
  require 0 <= step < charter.clauses.size - 1
  proved require leads_on(next, charter.land, charter.corners[step + 1])
  claim result == settles_a_hole(charter, step, next)

  land = charter.land
  (clause, from, truth) = (charter.clauses[step], charter.corners[step], charter.target(step))
  prove hole_could_mean(clause.heading, from, land.landmarks[truth].at)

  var has_rival = false
  for id, guess in land.landmarks {
    invariant has_rival == any rival in 0..id {
      rival != truth and hole_could_mean(clause.heading, from, land.landmarks[rival].at)
    }

    invariant every rival in 0..id {
      if rival != truth and hole_could_mean(clause.heading, from, land.landmarks[rival].at) {
        not leads_on(next, land, land.landmarks[rival].at)
      }
    }

    if id == truth or not could_fill(clause, from, guess.at) { continue }
    if land.landmarks.any(onward => next.fits(guess.at, onward, land.ways)) { return false }
    has_rival = true
  }

  has_rival
}

// Whether, going by the map, the next clause would lead on from a wrong guess at a hole here.
fn misleads(charter: Charter, step: Int, next: Clause) -> Bool {
  require 0 <= step < charter.clauses.size - 1
  claim result == rewards_a_wrong_guess(charter, step, next)

  land = charter.land
  for id, guess in land.landmarks {
    if id != charter.target(step)
        and could_fill(charter.clauses[step], charter.corners[step], guess.at)
        and land.landmarks.any(onward => next.seems_to_fit(guess.at, onward, land.ways)) {
      return true
    }
  }

  false
}

fn could_fill(clause: Clause, from: Point, place: Point) -> Bool {
  claim result == hole_could_mean(clause.heading, from, place)

  is_in_sight(from, place) and (clause.heading?.could_mean(Heading.between(from, place)) else true)
}

// The harm to rule out is a worn copy that has no answer, or two. Of all the circuits from the
// first marker, by anything that stands today, the true one fits it and no other does.
pub proof fn only_the_true_circuit_fits(bounds: Bounds, holes: [Int], circuit: [Int]) {
  require circuit.size == bounds.charter.markers.size and circuit[0] == bounds.charter.markers[0]
  require every id in circuit { 0 <= id < bounds.features.size }
  require holes == holes_in(bounds.charter, :worn)
  claim (circuit == bounds.charter.markers)
    == every step in 0..circuit.size { follows(bounds, holes, circuit, step) }

  if every step in 0..circuit.size { follows(bounds, holes, circuit, step) } {
    keeps_to_the_bounds(bounds, holes, circuit, circuit.size - 1)
  }
}

spec fn follows(bounds: Bounds, holes: [Int], circuit: [Int], step: Int) -> Bool {
  could_go(
    as_copied(bounds.charter, holes, step),
    holes.has(step),
    bounds.features[circuit[step]].at,
    bounds.features[circuit[(step + 1) % circuit.size]],
    bounds.charter.land.ways,
  )
}

// Each marker settles the next, by its own clause if that's whole, or else by the one after.
proof fn keeps_to_the_bounds(bounds: Bounds, holes: [Int], circuit: [Int], last: Int) {
  require circuit.size == bounds.charter.markers.size and circuit[0] == bounds.charter.markers[0]
  require every id in circuit { 0 <= id < bounds.features.size }
  require every hole in holes {
    0 <= hole < circuit.size - 1
      and not holes.has(hole + 1)
      and deserves_a_hole(bounds.charter, hole)
  }

  require every step in 0..circuit.size { follows(bounds, holes, circuit, step) }
  require 0 <= last < circuit.size
  claim every step in 0..=last { circuit[step] == bounds.charter.markers[step] }

  if last == 0 { return }
  keeps_to_the_bounds(bounds, holes, circuit, last - 1)
  prove follows(bounds, holes, circuit, last - 1) and follows(bounds, holes, circuit, last)
  if holes.has(last - 1) {
    prove leads_on(
      as_copied(bounds.charter, holes, last),
      bounds.charter.land,
      bounds.features[circuit[last]].at,
    )
  } else {
    reads_only_one_way(bounds, holes, last - 1, circuit[last])
  }
}
