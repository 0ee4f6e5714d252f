import ../making/parish { Parish, ParishNumber }
import ./bounds { square_bounds }
import ./diary { fresh_walk }
import ./walk { walk_through }

fn reckon_square(features: [Int]) -> Reckoning { reckon(walk_through(features), square_bounds()) }

// The square has 40,000 square yards, which is 8.3 acres.
const perfect = Reckoning { found: 3, sought: 3, acres: 8, acres_lost: 0, acres_taken: 0 }

test "a true walk neither loses nor takes any land" {
  expect reckon_square([1, 2, 3, 0]) == perfect
}

test "cutting a corner to the middle loses half of the square" {
  expect reckon_square([1, 5, 3, 0]) == Reckoning { ..perfect, found: 2, acres_lost: 4 }
}

test "going 100 yards too far takes a triangle of 10,000 square yards" {
  expect reckon_square([4, 2, 3, 0]) == Reckoning { ..perfect, found: 2, acres_taken: 2 }
}

test "the right markers in the wrong order don't count, and a figure of eight loses half" {
  expect reckon_square([1, 3, 2, 0]) == Reckoning { ..perfect, found: 1, acres_lost: 4 }
}

test "a walk of one leg or none encloses nothing" {
  expect reckon_square([]) == Reckoning { ..perfect, found: 0, acres_lost: 8 }
  expect reckon_square([2]) == Reckoning { ..perfect, found: 0, acres_lost: 8 }
}

test "the first mistake is the one that's reported" {
  expect first_mistake(walk_through([1, 2]), square_bounds()) is none
  expect first_mistake(walk_through([1, 4, 5]), square_bounds()) == 1
}

// Where a line from west to east cuts a loop.
fn cuts(corners: [Point], y: F64) -> List<F64> {
  var found = List<F64>()
  for index, from in corners {
    to = corners[(index + 1) % corners.size]
    if (F64(from.y) < y) == (F64(to.y) < y) { continue }
    found.push(F64(from.x) + F64(to.x - from.x) * (y - F64(from.y)) / F64(to.y - from.y))
  }

  found
}

// A plain model of `acres_within`, which measures strips a yard wide instead of counting plots.
fn acres_by_strips(inside: [Point], outside: [Point]) -> F64 {
  var square_yards = 0.0
  for row in 0..2040 {
    (ours, theirs) = (cuts(inside, F64(row) + 0.5), cuts(outside, F64(row) + 0.5))
    var edges = ours + theirs
    edges.sort_with((a, b) => a < b)
    for index in 1..edges.size {
      middle = (edges[index - 1] + edges[index]) / 2.0
      if ours.count(x => x < middle) % 2 == 1 and theirs.count(x => x < middle) % 2 == 0 {
        square_yards += edges[index] - edges[index - 1]
      }
    }
  }

  square_yards / 4840.0
}

// She beats the true marker, or else any feature at all.
type Choice = right | wrong(u8)

test "any walk's acres are right to within one" (number: ParishNumber, choices: List<Choice>) {
  set_time_limit(120s)
  place = Parish(number).bounds
  var walk = fresh_walk(place)
  for choice in choices {
    walk.beat(match choice {
      :right => place.charter.target(walk.step())
      :wrong(id) => Int(id) % place.features.size
    })
  }

  (truth, hers) = (place.charter.corners, walk.marks.map(id => place.features[id].at))
  tally = reckon(walk, place)
  expect (F64(tally.acres) - acres_by_strips(truth, [])).abs() < 1.0
  expect (F64(tally.acres_lost) - acres_by_strips(truth, hers)).abs() < 1.0
  expect (F64(tally.acres_taken) - acres_by_strips(hers, truth)).abs() < 1.0
}
