// What she could guess at a hole, and whether the next clause would show that a guess is wrong. A
// function here is proved against the one in reading.stet that has the same name.
import ./charter { Charter }
import ./clause { Clause, Guide, is_in_sight }
import ./heading { Heading }
import ./land { Land }
import ./point { Point }
import ./reading

// Whether a hole here would leave a choice, and the next clause would rule out every wrong guess.
pub fn settles_a_hole(charter: Charter, step: Int, next: Clause) -> Bool {
  require 0 <= step < charter.clauses.size - 1
  proved require reading.leads_on(next, charter.land, charter.corners[step + 1])
  claim result == reading.settles_a_hole(charter, step, next)

  guesses = wrong_guesses(charter, step)

  // The choice is between the true marker and any one wrong guess.
  prove reading.hole_could_mean(
    charter.clauses[step].heading,
    charter.corners[step],
    charter.land.landmarks[charter.target(step)].at,
  )
  prove guesses.is_empty() or guesses.has(guesses[0])

  not guesses.is_empty() and not guesses.any(id => fits_anything(next, charter.land, id, :list))
}

// Whether, going by the map, the next clause would lead on from a wrong guess at a hole here.
pub fn rewards_a_wrong_guess(charter: Charter, step: Int, next: Clause) -> Bool {
  require 0 <= step < charter.clauses.size - 1
  claim result == reading.rewards_a_wrong_guess(charter, step, next)

  wrong_guesses(charter, step).any(id => fits_anything(next, charter.land, id, :map))
}

// The landmarks that a hole in this clause could mean, apart from the true one.
fn wrong_guesses(charter: Charter, step: Int) -> List<Int> {
  require 0 <= step < charter.clauses.size - 1
  spec landmarks = charter.land.landmarks
  claim every id in result { 0 <= id < landmarks.size }
  claim every id in 0..landmarks.size {
    result.has(id)
      == (id != charter.markers[step + 1]
        and reading.hole_could_mean(
          charter.clauses[step].heading,
          charter.corners[step],
          landmarks[id].at,
        ))
  }

  (heading, from) = (charter.clauses[step].heading, charter.corners[step])
  truth = charter.target(step)
  var guesses = List<Int>()
  for id, landmark in charter.land.landmarks {
    if id != truth and hole_could_mean(heading, from, landmark.at) { guesses.push(id) }
  }

  guesses
}

fn hole_could_mean(heading: Heading?, from: Point, place: Point) -> Bool {
  claim result == reading.hole_could_mean(heading, from, place)

  is_in_sight(from, place) and (heading?.could_mean(Heading.between(from, place)) else true)
}

// Whether a clause leads anywhere from the landmark numbered `guess`.
fn fits_anything(clause: Clause, land: Land, guess: Int, guide: Guide) -> Bool {
  from = land.landmarks[guess].at
  land.landmarks.any(onward => clause.fits(from, onward, land.ways, guide: guide))
}
