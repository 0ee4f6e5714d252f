import ../making/parish { Parish, parish_count }

// Clauses are numbered from 1, as they are on the page.
fn holed_clauses(number: Int) -> List<Int> {
  holes_in(Parish(number).bounds.charter, :worn).map(step => step + 1)
}

test "the mice have been at Bramstow's worn copy, and not at its fair one" {
  expect holed_clauses(2) == [1, 3, 6, 8, 11]
  expect holes_in(Parish(2).bounds.charter, :fair).is_empty()
}

// In parish 8, clause 2 could be followed from a pylon. The closing clause could be followed from
// the green mound, to a hollow oak that isn't the start.
test "a modern thing doesn't spare a clause, and any landmark of the closing kind does" {
  expect holed_clauses(8) == [1, 3, 7, 9]
}

test "a worn copy may have one hole, or one in every other clause" {
  expect holed_clauses(7) == [4]
  expect holed_clauses(612) == [1, 3, 5, 7, 9, 11, 13]
}

test "the mice have spared four parishes, and made 39,950 holes in the rest" {
  set_time_limit(300s)
  var parishes_with = [0; 8], spared = List<Int>(), total = 0
  for number in 1..=parish_count {
    count = holed_clauses(number).size
    parishes_with[count] += 1
    total += count
    if count == 0 { spared.push(number) }
  }

  expect spared == [904, 6599, 7177, 7857]
  expect parishes_with == [4, 56, 599, 2397, 3808, 2557, 558, 20] and total == 39_950
}
