import ../making/parish { Parish, parish_count }
import ./wording { wording_of }

// Clauses are numbered from 1, as they are on the page.
fn holed_clauses(number: Int) -> List<Int> {
  holes_in(Parish(number).bounds.charter, :worn).map(step => step + 1)
}

test "the mice have been at Bramstow's worn copy, and not at its fair one" {
  expect holed_clauses(2) == [1, 3, 6, 8, 11]
  expect holes_in(Parish(2).bounds.charter, :fair).is_empty()
}

// In parish 8, clause 2 could be followed from a pylon. The closing clause could be followed from
// the green mound, to a hollow oak that isn't the start.
test "a modern thing doesn't spare a clause, and any landmark of the closing kind does" {
  expect holed_clauses(8) == [1, 3, 7, 9]
}

test "a worn copy may have one hole, or one in every other clause" {
  expect holed_clauses(7) == [4]
  expect holed_clauses(612) == [1, 3, 5, 7, 9, 11, 13]
}

test "a hole goes where the map would lead on from a wrong guess, and no other hole moves" {
  expect holed_clauses(6324) == [2]
  expect holed_clauses(8102) == [7, 10, 12]
  expect holed_clauses(624) == [1, 3, 7, 12]
  expect holed_clauses(7775) == [2, 7, 11, 13]
}

// A bridge is 39 yards from the salt way in one, and a rock over 42 from its brook in the other.
test "a wrong guess is on a way only within 40 yards" {
  expect holed_clauses(7126) == [3, 7, 13]
  expect holed_clauses(768) == [1, 3, 5, 7, 9, 12]
}

test "the map takes away 38 holes, whose clauses and the next read as in the fair copy" {
  set_time_limit(300s)
  var gone = 0
  for number in 1..=parish_count {
    charter = Parish(number).bounds.charter
    (proposed, holes) = (proposed_holes(charter), holes_in(charter, :worn))
    for step in 0..charter.clauses.size {
      is_mended = [step - 1, step].any(it => proposed.has(it) and not holes.has(it))
      expect wording_of(charter, holes, step, :unaided)
        == wording_of(charter, if is_mended { [] } else { proposed }, step, :unaided)
    }

    gone += proposed.size - holes.size
  }

  expect gone == 38
}

test "the mice have spared four parishes, and made 39,912 holes in the rest" {
  set_time_limit(300s)
  var parishes_with = [0; 8], spared = List<Int>(), total = 0
  for number in 1..=parish_count {
    count = holed_clauses(number).size
    parishes_with[count] += 1
    total += count
    if count == 0 { spared.push(number) }
  }

  expect spared == [904, 6599, 7177, 7857]
  expect parishes_with == [4, 57, 606, 2401, 3810, 2545, 557, 19] and total == 39_912
}
